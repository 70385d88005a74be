# Reviews

## 2027-01-09, after broad chalk (f3b65d3)

I played the built page in Chromium with a mouse, fingers, a pen and keys, in windows from 360 by 640 to 1280 by 800. I tried double clicks and taps on the buttons that swap places, drags off the dish, two fingers, odd and huge seeds, two tabs, Back, 21 searches, damaged records, and storage that's full or blocked. In 4,240 fields, the arrow keys reached every inner spike, a click on a tip or a tick chose its own spike, every flaw had an extra row, and every six's patch was its neighbors. I didn't listen to the sound.

Field A below is `/?dish=3&seed=29`, and each case starts with nothing saved.

### Bug: Back brings up an older state of a search, which then replaces the saved one

It needs just one tab, and happens both with `stet run` and with the built site on a plain file server.

1. Open field A, and click 58.
2. In the same tab, go to the plain address `/`, which resumes the search. Click 79, miss on 118 and 119, press Hint, press Broad, and click 132. That's 2 flaws, 2 misses, a hint and 6 ticks, and all of it is saved.
3. Press the browser's Back button.
4. Right-click 103, and reload.

**The right answer** after step 3 is the search as step 2 left it, and after step 4 the same with one more tick. README.md says that a whole link resumes its field's search, and that "leaving neither clears a miss or a hint nor scores a flaw twice". Its exception is for two tabs.

**What the page did:** step 3 shows 1 flaw, no misses, and no hint or chalk, with no warning. Step 4 saves that over the newer search, so the find, both misses, the hint and the 6 ticks are lost. Then 79 scores again, and with 93 and 154 she gets 400 points and "3 stars, for a perfect search", where 350 and one star were due.

A search that has ended comes back too. In step 2, miss on 118, 119 and 132 instead. After Back it's under way with no misses, and a right click saves it again.

### For the owner to decide

Each of these follows README.md or a ticket, but could hurt a player.

1. **Two broad taps give a flaw away for free.** In field A, a broad tap on the six 118 and then on any neighbor says "Ticked 3 spikes." On the five 58 and then 57 it says "Ticked 2 spikes.", and on the seven 43 and then 44, "Ticked 4 spikes." Undo takes both back. In 200 fields, two neighboring sixes away from the rim gave 3 in all 87,332 cases, and 792 of the 800 flaws had a pair that didn't. So she can find flaws without counting, though chalk is meant to act the same on a five, a six and a seven. Should the page still say the number? The patch's shape would tell her something even without it.
2. **A forgotten tab wipes out newer work.** Click 58 in field A, and open `/` in a second tab, which resumes it. In the first, miss twice, take a hint and tick 17 spikes. One right click in the second replaces all of that, without a word. It also revives a search that the first has ended.
3. **She isn't told when a search can't be saved.** With storage full, I made five broad taps and two misses, and saw no notice. A reload lost them all, and said "You're back where you left off."
4. **A dot can lead nowhere.** Open `/?dish=3&seed=29.`, take a hint, and reload. The address is still damaged, so she gets another new field. Dish 3 has a dot, but clicking it does nothing, since it's the dish being searched. Once she changes the new field, the first is out of reach until that search ends, as she never had its link.
5. **Some losses come with no warning.** A 21st search drops the oldest, however much is in it. A Wipe can't be undone after a reload. One unreadable entry in the records resets every dish's stars, though the old text is set aside in storage.

## 2027-01-09, a second look (c09f671)

The code is the same, so the findings above still stand. I played the released site in Chromium, and looked at what that review didn't: a slow phone, pinch zoom, the notes, odd addresses, heavy chalk, and windows from 320 by 200 to 3840 by 2160. A phone here is Chromium's imitation of one.

These showed nothing wrong:

- 1,369 random clicks, touches, drags, keys, reloads and changes of dish. After each, the figures, dots, records and saved searches agreed with a model of README.md's rules.
- 80,000 fields, grown outside the browser. None panicked, and no extra row looped or met the rows beside it.
- The notes that reach the browser's audio, and Mute, also with storage full. Mute and the records outlast Back. I didn't listen either.
- Pinches with one finger off the dish, taps while zoomed in, 64-bit seeds saved and resumed, and a search with 555 lines.

### Bug: a double tap on a dish can give up the search that it resumes

Use a finger, a window of 430 by 740, and nothing saved. To see it every time, slow the CPU four times in Chromium's developer tools, as for a modest phone.

1. Open `/?dish=7&seed=781`. Tap 72 twice, press Broad, and tap 110. That's 1 flaw and 7 ticks, all saved.
2. Open `/?dish=3&seed=29`, and scroll down to the dishes.
3. Double-tap dish 7, with 0.2 seconds between the taps.

**The right answer** is that search, with "You're back where you left off.", as one tap gives. README.md says that choosing a dish resumes its search, that choosing it again does nothing, and that "opening a field discards no kept search". She aimed both taps at the dish's button.

**What the page did:** it stood still for nearly two seconds, scrolled up, and gave the second tap to "Give up and reveal", which was now under her finger. It said "Here's what was hiding.", and showed the four flaws that were left. The saved search and its chalk were gone for good, and the link opened the field fresh. Only the 100 points in her records stayed.

- With the CPU slowed, that happened in 5 tries of 5, and also at 412 by 730 and 768 by 1024. At 12 other sizes, Give up didn't land under her finger. Of dish 7's seeds 1 to 20, it happened with 4 and 14.
- At full speed it happened in 2 tries of 8. Each loss came when the page stood still for over half a second. A second tap that comes 0.55 seconds after the first needs no such pause, and gave up dish 8, seed 11.
- **Next dish takes a hint in the same way,** at 390 by 800 with the CPU slowed. Find 72 as in step 1, clear `/?dish=6&seed=1`, and double-tap Next dish. In 3 tries of 3, the resumed search had a hint taken and saved, which costs 50 points and a star. A mouse's double click there did no harm.

### For the owner to decide

1. **Give up can't be taken back, and doesn't ask.** One tap deletes a search with all its chalk. The button is right above Undo and Wipe, and on a narrow panel a hint's message moves it down by 24 pixels, over the top of where they were.
2. **Zoomed in, a short drag can cost a miss.** The 12 pixels that still count as a tap grow with a pinch zoom. In dish 8, seed 11, at 390 by 800 and zoomed four times, I ringed 221 and then dragged from it by 44 pixels of the screen, as if to move the light. That took the spike, and was a miss.
3. **A hint can still give away a second flaw.** A hint starts inside the rim only when another flaw is right behind its tail, as 144 is behind 132 in field A. That held for all 115 such hints among 6,400 flaws. The second flaw keeps its 100 points.
4. **Space guesses, though only Enter is said to.** In field A at 1366 by 650, the row of dishes is out of sight. Click 58, rest the mouse on 118, and press Space to scroll down. It's a miss.
5. **The keys do nothing on a visit's first field** until she presses Tab or clicks the dish, and that click may be a guess. The page lists the keys without saying so. On later fields they work at once.
