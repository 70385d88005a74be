# The Spike With Five Neighbors

A puzzle on a 2D canvas. Magnetic liquid has risen into a honeycomb of spikes, and nearly all of them have six neighbors. Here and there a row quietly ends, and leaves a *flaw*: a spike with five neighbors beside one with seven.

Move the light with the pointer, a finger or the arrow keys, and tap either spike of a flaw (Enter taps too, and Space only scrolls). A finger taps twice: once to ring a spike, and again to choose it. A flaw is worth 100 points, or 50 after a hint, and the third miss ends the search. The reveal then joins the neighbors with lines, and follows each extra row to its end. There are eight dishes, and the later ones add jitter and patches with different alignments. Every pour is a new field, which you can send to a friend as a link. You can chalk notes on a field, and your best stars and scores stay in your browser, with the searches that you haven't finished.

    stet run --watch    # serves it at http://127.0.0.1:8080
    stet test           # the page tests need Chromium
    stet prove
    stet release        # writes the site to site/dist

It's written in Stet, whose pages are experimental. It has only been tried in Chromium.

## Fingers, hints and links

- **A finger confirms its tap.** During a search with chalk off, its tap on an inner spike that shows no number only rings that spike, with no score, miss or note. A tap on the ringed spike takes it, however much later, and a tap on another such spike moves the ring. A drag, a pinch, a resting finger or a hint leaves the ring where it is. It goes when any tap is taken, when chalk is turned on, when the search ends, when a field opens and when the page catches up with another, and nothing is ringed while the spikes are rising. The ring and its message are the same for a five, a six and a seven.
- Every other tap acts at once: one on the rim or on a numbered spike, one during the reveal, and any by a mouse, a pen or a key.
- **While the spikes are rising, nothing that she does scores, costs anything or ends the search.** Hint and Give up do nothing then, and look unavailable, however long the field took to open. So a double tap on a dish, or on Next dish, doesn't press one that has scrolled under her finger. The spikes take a second and a half, and a later press counts, even if she meant it for the button that was there before.
- **A hint marks no spike of another flaw,** found or not. If the extra row starts at one, the hint begins at the row's next spike. The reveal shows the whole row.
- **A damaged link says so.** An address is damaged if it has a dish or a seed, but not both a dish from 1 to 8 and a seed that's a whole number. It opens a newly drawn field, of the dish that it names if that's from 1 to 8, and otherwise of the dish where the player would start without a link. The rest of the address is ignored.
- A link that's cut off inside its seed, such as `seed=2` for `seed=29`, is still whole, and opens another field without a word.
- A linked field earns stars even if its answers have been seen, since a player's records are her own.

## Chalk

During a search, the Chalk button, or C on the dish, turns chalk on and off. It's off whenever a field opens, and turning it on removes a finger's ring.

- **While it's on,** and Broad is off, a tap on an inner spike that shows no number changes its mark at once, from none to a tick, to a question mark, to none. Other taps do nothing. With Broad on or off, a drag from any spike to another joins their tips with a line, and so does L on one and then the other. Joining them again rubs it out. A pinch, or a drag that starts or ends off the spikes, draws nothing.
- **Broad,** or B, turns the chalk on its side. Turning it on turns chalk on too, turning it off leaves chalk on, and it goes off whenever chalk does. While it's on, a tap on an inner spike that shows no number ticks the bare spikes of its *patch*, and the page says "Ticked the bare spikes there." The rim and numbered spikes get no tick, and right clicks, drags and L work as usual. A broad tap never removes or changes a mark, and one Undo takes back just the ticks that it added. One that adds none is no change, and says "Nothing left to tick there."
- **A patch is the tapped spike and the six nearest to it,** counting the rim. Round a six, those are its neighbors. Round a five they take in one more spike, and round a seven they leave one out, since six or eight ticks would give a flaw away for free. The page gives no number, but the ticks' shape can still tell her something.
- A right click changes a mark with chalk on or off. Nothing is chalked while the spikes are rising.
- **Wipe** removes all the chalk. **Undo,** or Z, takes back one change at a time, Wipe included, as far as when the field last opened or the page caught up. A spike that gets a number loses its mark, and Undo skips that spike's marks. When the search ends, the chalk goes.
- Chalk never scores, costs anything or plays a note, and it looks and acts the same on a five, a six and a seven.

## Kept searches

From its first find, miss, hint or chalk until it ends, a search is saved in the browser at every change. The 20 most recently changed are kept, one for each field.

- A plain address resumes the most recently changed. Choosing a dish, or Next dish, resumes that dish's most recently changed, or else pours. Choosing the dish that's being searched does nothing. A dish with a kept search shows a dot.
- A whole link resumes its field's search, or else opens it fresh. A damaged link, and Pour this dish again, always give a new field. Opening a field discards no kept search, and a copied link carries no chalk or progress.
- **A resumed search plays on exactly as if she had never left it,** so leaving neither clears a miss or a hint nor scores a flaw twice.
- Tabs on different fields keep both searches. **On one field, an older page never overwrites newer work, clears a miss or a hint, or revives an ended search.** That goes for a second tab, and for a page that Back brings up.
- A page with a search under way, even an untouched one, *catches up* when another page changes that field's search, or as soon as she returns to it. It says "You're back where you left off." Its ring goes, and Undo reaches no further back. If its saved search has gone, for whatever reason, the field starts afresh, and the page says so.
- Catching up saves nothing and plays no note. A reveal stays, and so does a page on another field.
- A saved search that's unreadable, or impossible for its field, is dropped, sparing the others and the records. If the browser refuses to save, she plays on and isn't thrown back to her last save, and a later visit resumes the last save that worked.

## The rules, and what's proved

The proofs cover the rules below, but only parts of the page that uses them. **That a click, a key or a button has just the effect that its rule gives, and that the page shows the result, is only tested.**

**Neighbor counts come from triangulating the final positions.** In any field that can be played, the count of a spike inside the rim is exactly the number of spikes that share a Delaunay triangle with it (mesh.stet, neighbors.stet). That the spikes are drawn at those positions is only tested.

**A field is rejected if a tiny nudge would change a count.** The counts inside the rim, sixes included, stay the same if every spike moves by up to 3% of the spacing along each axis, each in its own direction. That's about a pixel, or 6 of the 200 units in a spacing (nudge.stet, neighbors.stet).

**Rim spikes are never targets.** The targets are all the fives and sevens inside the rim, and every other spike there is a six. Each flaw is a five and a neighboring seven, and no two flaws share a spike or touch (mesh.stet, field.stet). A tap on the rim neither scores nor misses, and only a six is ever a miss (round.stet). The rim's width is only tested.

**Each flaw scores once, whichever of its spikes is tapped.** It's worth 100 points, or 50 if a hint pointed to it, and no other tap scores. A hint lowers the worth of just one flaw. A search ends when every flaw is found, on the third miss or by giving up, and not before. No move takes back a find or a point, or changes a search that's over. Clearing a dish earns three stars, less one for any misses and one for any hints (round.stet).

**A finger never finds a flaw or loses a miss on a spike that wasn't already ringed.** With chalk off, a first tap that would score or miss only rings its spike, with the same message whatever the count. A finger's other taps need no ring, and nor do those of a mouse or a pen. No tap rings anything while the spikes are rising (board.stet, game.stet, round.stet, app.stet). What counts as a tap, that ringing plays no note, and when the ring stays and goes are only tested.

**While the spikes are rising, no tap, Hint or Give up changes the finds, misses or hints, or ends the search** (game.stet, app.stet). That the two buttons look unavailable, and that a page that stands still doesn't use up the rise, are only tested.

**Points are saved as they're earned,** so they outlast a search that's left unfinished. Every tap that scores, and every end of a search, adds the result to that dish's records (game.stet, app.stet). That keeps the higher score and the more stars, and leaves the other dishes alone (records.stet). That the browser stores the records and reads them back is only tested, and so is starting a returning player at the first dish without stars.

**Chalk never scores, costs anything or plays a note.** Turning it on or off and changing it leave the finds, misses, hints and records alone. While it's on, no tap can score or miss. No chalk changes while the spikes are rising (game.stet, board.stet).

**Marks and lines act the same whatever a spike's count.** With Broad off, a tap on an inner spike that shows no number moves its mark on by one, and changes nothing else. Joining two spikes draws or rubs out just their line, and Wipe leaves nothing. There's no mark on the rim or on a numbered spike, and no chalk once the search is over (chalk.stet). That Undo goes back through every change in turn is only tested.

**A broad tap never removes or changes a mark.** On an inner spike that shows no number, it ticks the bare spikes of its patch, apart from the rim and numbered ones. Elsewhere it changes nothing. If it added any ticks, an Undo straight afterward takes back just those (chalk.stet). A patch is the tapped spike and the six nearest to it (patch.stet). During a search, turning Broad on or off leaves chalk on, and turning chalk on or off leaves Broad off (game.stet). If a broad tap says anything, the words depend only on whether it changed the chalk (game.stet). That a six's patch is its neighbors, and that Broad goes off when a search ends or a field opens are only tested.

Broad chalk isn't proved to keep flaws hidden, and the shape of its ticks can tell her something.

**An unfinished search comes back from its saved form just as it was,** with the same finds, misses, hints and chalk (search.stet). Each of those asks for the search to be saved, and ending it asks for it to be forgotten (game.stet). Saved finds, misses and hints are accepted only if play could have left them in an unfinished search (round.stet). Saving a search can't overwrite the records (kept.stet). The rest is only tested: writing the search to the browser and reading it back, growing the same field again, dropping saved chalk that doesn't fit the field, which 20 are kept, and which one an address or a dish opens.

**A page saves or ends a search only if what's kept for its field is what it last knew of.** It reads storage to see, at every move. Catching up saves no search and no record, plays no note, removes the ring, and leaves Chalk and Broad as they were (app.stet, game.stet). That what it last knew of is the search that it shows, when it catches up, and what it then shows are only tested.

**The extra row ends at its five,** and runs straight through sixes to get there, from the side that's away from the seven. The row that a hint follows has no spike of another flaw (rows.stet). Where each row starts, and the rows beside it, are only tested.

**An address is read as damaged by exactly the rule under "Fingers, hints and links",** and a damaged one's seed is ignored. Any dish and seed that are written out as numbers are read back the same (links.stet). That the page copies such a link, and opens the field that it has read, is only tested.

**No note starts while the sound is off** (sound.stet, app.stet). One that has already started fades out.

### Where the proofs stop

- They're about one page at a time. A browser has no lock on its storage, so if two pages saved one search within a few milliseconds, one change could be lost.
- Pages know of each other only through what's saved. If the browser has refused a page's saves and then takes another's of that field, the first catches up, and loses what it couldn't save.
- The rules about fields are checked on every field as it's grown, and one that fails is thrown away. What's proved is that the checks let no bad field through, and not that any field passes.
- The proofs say nothing about a call that panics.
- The claims in board.stet, game.stet, kept.stet, sound.stet and app.stet rely on Stet's experimental model of a page. Those in app.stet name `Round.tap`, `Round.take_hint` and `Round.give_up`, so a new way to change a round would need a claim of its own.
- The claims about notes stop at the speaker, since a claim can't name the browser's audio calls. That a note's start isn't ahead of the audio clock is checked on every call, and speaker.tests plays through that check. No test hears the browser's output, so a delay that's added after the check, or in a note's volume, would get past.

## What's only tested

- **A link always opens the same field.** links.tests holds a fingerprint of 32 fields of each dish, and plays one link in the browser. Any change to how fields are grown or accepted may break the links that have been sent, and one that alters only a rare field could get past it.
- Fields do grow. At least a tenth of the tries at each dish succeed, and the page tries up to 1,000 times. Each pour draws a new seed.
- The counts agree with a slow search for Voronoi neighbors, which shares no code with the triangulation.
- The rim's width. Relaxing evens out the spacing, and later dishes have jitter and turned patches.
- The rows beside the extra one close the gap, and the reveal follows every flaw's row in turn.
- A tap counts for the spike that it came down on, and a tap on a number for that number's spike. A drag or L joins the spikes at its two ends. A drag, a pinch or a resting finger isn't a tap, and nor is a click while the spikes are rising.
- The ring is white, is the same for a five, a six and a seven, and leaves their neighbors' tips as they were. The keys need no ring. The tests can imitate a finger and a mouse, but not a pen.
- However a search ends, the dish stays in sight and keeps its reveal.
- Results outlast a reload, add up across two tabs, and are still read from the text that's saved today.
- Undo agrees with a slow model that replays everything she did, broad taps included. Chalk is the same green on a five, a six and a seven, and leaves the tips as they were. The tests can't imitate a Mac's click with Ctrl, or the menu that a phone offers a resting finger.
- Searches outlast a reload, two tabs, damage to another search and a browser that refuses to save, and are still read from the text that's saved today.
- Drawn moves in two pages agree with a model that has one search, whether a page hears of the other's change at once, on her return or not at all. The tests' browser loads the page again for Back, so they imitate one from its memory by a hidden page that has missed the saves.
- On the dish, Space scrolls the page, and never taps or chalks. Nor do the other keys that the page doesn't name. Space still presses a button.
- The figures, messages, dots and stars that are shown, the keyboard, and the fit in small windows.
- The drawing. Tests read back pixels of the tips, marks, lines, rows, rings and tints, and see that no flaw is marked before it's found or revealed.

The tests check which notes are played and when, but nobody has listened to them. The puzzle is visual, so it can't be solved with a screen reader.

## Choices that the brief left open

- The rim is the outer 1.25 spacings of the dish. Its spikes are drawn smaller, and still count as neighbors.
- Two rows end at every five, 60° apart. The page follows one that comes from the rim if it can, and the longer if both do.
- Clearing a dish earns three stars, less one for any misses and one for any hints.
- Every dish is open from the start.
- Chalk is green. Marks sit below the tips, lines break at every tip that they pass, and a broken green band round the bowl shows that chalk is on. C, B and Z work on the four buttons as well as on the dish. In a narrow panel, those buttons lose their icons.
- What a broad tap says stays on the page until the next message, even after Undo. Turning Broad on or off with chalk on keeps a line that L has started.
- A movement of 12 pixels or less is a tap with chalk on too. The arrow keys still stay inside the rim, so a line to a rim spike needs a pointer.
- A resumed field rises like any other, and its numbers and chalk wait for that, as do Wipe and Undo. Resuming isn't a change, so it doesn't make a search the most recent.
- When a page catches up or its field starts afresh, the spikes don't rise again. Chalk and Broad stay as they were, so that a tap that she means as a note isn't a guess.
- A page whose search was never saved says nothing when it finds none kept, even if another page has played that field to its end meanwhile.
- If a page only learns of another's change as she makes a move, it catches up and drops that move, which she aimed at a state that has gone.
- A damaged link that names no dish pours the dish of the most recently changed search, if there is one, since that's where she would start without a link.
- Growing a field is slow, so a saved search that's readable but impossible is only found out when it would be resumed. Until then its dish has a dot.
- When a search ends, the focus is on the dish, and Tab leads to the buttons that pour another field.

## The code

It's all in site/src.

| Job | Files |
|-|-|
| Neighbors and nudges | point, triangulation, estimate, bounds, nudge, mesh, and neighbors, which is all proof |
| Growing a field | dish, lattice, growth, field |
| Playing | round, chalk, patch, rows, ending, records, links, and game, which has the state |
| Kept searches | search, kept |
| Input | board, press, stage, lamp |
| Drawing | scene, gloss, pen and the paint_ files |
| The rest of the page | app, panel, legend, shelf, words, sound, speaker |

The page uses Stet's look, icons, tooltips, toasts and extra/undo. It leaves out extra/zoomable, whose drag and arrow keys are needed for the light, so a phone uses the browser's own pinch zoom. It leaves out widgets/shortcuts too, since its few keys belong to the canvas and the chalk's buttons, and not to the whole page. Searches are kept with `Storage`, a key for each, since one slot could lose another tab's save, and `storage.records` isn't ready when the first field opens.
