# Reviews

## 2027-01-09, after broad chalk (f3b65d3)

I played the built page in Chromium with a mouse, fingers, a pen and keys, in windows from 360 by 640 to 1280 by 800. I tried double clicks and taps on the buttons that swap places, drags off the dish, two fingers, odd and huge seeds, two tabs, Back, 21 searches, damaged records, and storage that's full or blocked. In 4,240 fields, the arrow keys reached every inner spike, a click on a tip or a tick chose its own spike, every flaw had an extra row, and every six's patch was its neighbors. I didn't listen to the sound.

Field A below is `/?dish=3&seed=29`, and each case starts with nothing saved.

### Bug: Back brings up an older state of a search, which then replaces the saved one

It needs just one tab, and happens both with `stet run` and with the built site on a plain file server.

1. Open field A, and click 58.
2. In the same tab, go to the plain address `/`, which resumes the search. Click 79, miss on 118 and 119, press Hint, press Broad, and click 132. That's 2 flaws, 2 misses, a hint and 6 ticks, and all of it is saved.
3. Press the browser's Back button.
4. Right-click 103, and reload.

**The right answer** after step 3 is the search as step 2 left it, and after step 4 the same with one more tick. README.md says that a whole link resumes its field's search, and that "leaving neither clears a miss or a hint nor scores a flaw twice". Its exception is for two tabs.

**What the page did:** step 3 shows 1 flaw, no misses, and no hint or chalk, with no warning. Step 4 saves that over the newer search, so the find, both misses, the hint and the 6 ticks are lost. Then 79 scores again, and with 93 and 154 she gets 400 points and "3 stars, for a perfect search", where 350 and one star were due.

A search that has ended comes back too. In step 2, miss on 118, 119 and 132 instead. After Back it's under way with no misses, and a right click saves it again.

### For the owner to decide

Each of these follows README.md or a ticket, but could hurt a player.

1. **Two broad taps give a flaw away for free.** In field A, a broad tap on the six 118 and then on any neighbor says "Ticked 3 spikes." On the five 58 and then 57 it says "Ticked 2 spikes.", and on the seven 43 and then 44, "Ticked 4 spikes." Undo takes both back. In 200 fields, two neighboring sixes away from the rim gave 3 in all 87,332 cases, and 792 of the 800 flaws had a pair that didn't. So she can find flaws without counting, though chalk is meant to act the same on a five, a six and a seven. Should the page still say the number? The patch's shape would tell her something even without it.
2. **A forgotten tab wipes out newer work.** Click 58 in field A, and open `/` in a second tab, which resumes it. In the first, miss twice, take a hint and tick 17 spikes. One right click in the second replaces all of that, without a word. It also revives a search that the first has ended.
3. **She isn't told when a search can't be saved.** With storage full, I made five broad taps and two misses, and saw no notice. A reload lost them all, and said "You're back where you left off."
4. **A dot can lead nowhere.** Open `/?dish=3&seed=29.`, take a hint, and reload. The address is still damaged, so she gets another new field. Dish 3 has a dot, but clicking it does nothing, since it's the dish being searched. Once she changes the new field, the first is out of reach until that search ends, as she never had its link.
5. **Some losses come with no warning.** A 21st search drops the oldest, however much is in it. A Wipe can't be undone after a reload. One unreadable entry in the records resets every dish's stars, though the old text is set aside in storage.
