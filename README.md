# The Spike With Five Neighbors

This is a puzzle about spotting where a pattern goes wrong. Magnetic liquid has risen into a honeycomb of spikes, and nearly all of them have six neighbors. Here and there a row quietly ends, and leaves a *flaw*: a spike with five neighbors beside one with seven. The player hunts for the flaws under a moving light.

## Play a first field

The game is a web page, written in Stet. Start it from this folder:

    stet run

1. Open http://127.0.0.1:8080/?dish=1&seed=1, and wait for the spikes to rise. This field has one flaw.
2. Press Hint. A gold arrow comes in from the lower right, along a row that's about to end.
3. Carry on in a straight line. The arrow points at one spike, and the row ends two spikes after that one, a little above the middle of the dish.
4. Count the bright tips round that last spike. There are five, so click it.

The page says "You found the flaw! That's 2 stars, with one lost for taking a hint." Next dish then opens a field with two flaws.

## The rules

A *dish* is a level, a *field* is one layout of a dish's spikes, and a *search* is one try at a field.

### Fields

- There are eight dishes, all open from the start, and each fits whole in a small window. Each pour grows a new field, and relaxes its spacing to hide the flaws. Later dishes add jitter, and *patches* with different alignments.
- A spike's count is the number of spikes that share a Delaunay triangle with it, at the final positions where they're drawn.
- The *rim* is the outer 1.25 spacings of the dish. Its spikes are drawn smaller and count as neighbors, but are never targets. The rest are *inner* spikes.
- Every inner spike is a six, or else the five or the neighboring seven of a flaw. No two flaws share a spike or touch.
- A field is rejected if any inner count could change when every spike moves its own way by up to 3% of the spacing along each axis. That's about a pixel, or 6 of a spacing's 200 units.

### Scoring

- A flaw scores once, whichever of its spikes is tapped. It's worth 100 points, or 50 if a hint pointed to it. No other tap scores.
- Only an inner six is a miss, and only the first time. The rim is free.
- A spike shows its count, as a *number*, only once it's missed or its flaw is found or revealed.
- A search ends when every flaw is found, on the third miss or by giving up, and not before. No move takes back a find or a point, or changes a search that's over.
- Clearing a dish earns three stars, less one for any misses and one for any hints.
- The browser keeps each dish's *records*, which are its highest score and most stars from any tab. Points are added as they're earned, so they outlast an unfinished search.
- A find or a miss plays notes. None starts while the sound is off, and one that has started fades out.

### Hints and the reveal

- A flaw's *extra row* runs straight through sixes to its five, from the side away from its seven. Two such rows meet there, 60° apart. The page follows one that comes from the rim if it can, and the longer if both do.
- A hint draws the start of one extra row, and lowers the worth of just that flaw. It touches no spike of another flaw, found or not, so if the row starts at one, the hint begins at the next spike.
- When a search ends, the reveal joins the neighbors with lines. It follows each whole extra row in turn, with the rows beside it that close the gap.
- The dish then stays in sight and has the focus, and Tab leads to the buttons that pour another field.

### Taps and keys

- The pointer, a finger or the arrow keys move the light, and Enter taps. The arrows stay inside the rim.
- On the dish, Space only scrolls, and no key that the page doesn't name taps or chalks. Space still presses a button.
- A tap counts for the spike that it came down on, or whose number it came down on. It may move by up to 12 pixels, with chalk on or off. A drag, a pinch or a resting finger isn't a tap.
- With chalk off, a finger confirms any tap that could score or miss. Its first tap only *rings* the spike, with no note. A tap on the ringed spike takes it, however much later, and a tap on another such spike moves the ring. Every other tap acts at once, as do all those by a mouse, a pen or a key.
- The ring is white, and leaves the neighbors' tips as they were. It and its message are the same for a five, a six and a seven.
- The ring goes when any tap is taken, chalk is turned on, the search ends, a field opens or the page catches up. A drag, a pinch, a resting finger or a hint leaves it.

### While the spikes rise

- Whenever a field opens, its spikes take a second and a half to rise, not counting any time that the page stands still. A resumed search's numbers and chalk wait for that.
- Meanwhile nothing scores, costs anything, rings a spike, changes the chalk or ends the search. Hint and Give up look unavailable, so a double tap on a dish or on Next dish can't press one that has scrolled under her finger. A later press counts, whatever she meant it for.

### Chalk

- Chalk is for her own jottings, and never scores, costs anything or plays a note. It looks and acts the same on a five, a six and a seven.
- During a search, the Chalk button or C turns it on and off. It's off whenever a field opens. While it's on, no tap is a guess, and a broken green band goes round the bowl.
- Only an inner spike with no number can have a *mark*, so a spike that gets a number loses its mark. A tap with chalk on changes the mark at once, from none to a tick, to a question mark, to none. A right click does that with chalk on or off.
- With chalk on, a drag from any spike to another joins their tips with a line, and so does L on one and then the other. Joining them again rubs it out. A pinch, or a drag that starts or ends off the spikes, draws nothing.
- Chalk is green, and spares the tips. Marks sit below them, and lines break at each one that they pass.
- Wipe removes all the chalk, and so does the end of the search.
- Undo or Z takes back one change at a time, Wipe included, as far as when the field last opened or the page caught up. It skips the marks of spikes that now have a number.
- C, B and Z work on the four chalk buttons as well as on the dish. In a narrow panel, those buttons lose their icons.

### Broad chalk

- Broad or B turns the chalk on its side. Turning it on turns chalk on too, turning it off leaves chalk on, and it goes off whenever chalk does. It changes only taps, so right clicks, drags and L work as usual, and a line that L has started is kept.
- A *cluster* is a spike and the six nearest to it, counting the rim. Round a six, those are its neighbors. Round a five they take in one more spike, and round a seven they leave one out, since six or eight ticks would give a flaw away.
- A broad tap on a spike that can have a mark ticks the bare spikes of its cluster that can have one. Elsewhere it does nothing. It never removes or changes a mark, and one Undo takes back just its ticks.
- The page then says "Ticked the bare spikes there.", with no number. A tap that adds none is no change, and says "Nothing left to tick there." Those words stay until the next message, even after Undo.

### Kept searches

- From its first find, miss, hint or chalk until it ends, a search is saved in the browser at every change. Its dish shows a dot.
- The 20 most recently changed are kept, one for each field. Opening a field discards none, and resuming isn't a change.
- A resumed search plays on exactly as if she had never left it, so leaving neither clears a miss or a hint nor scores a flaw twice.
- A saved search that's unreadable, or impossible for its field, is dropped, sparing the others and the records. Growing a field is slow, so an impossible one keeps its dot until it would be resumed.
- If the browser refuses to save, she plays on and isn't thrown back to her last save. A later visit resumes the last save that worked.

### Which field opens

- A plain address resumes the most recently changed search, or else pours the first dish without stars.
- Choosing a dish, or Next dish, resumes that dish's most recently changed search, or else pours. Choosing the dish that's being searched does nothing. Pour this dish again always gives a new field.
- A copied link has a dish and a seed, and no chalk or progress. It always opens the same field, and resumes that field's search if one is kept. The field earns stars even if its answers have been seen, since a player's records are her own.
- An address is *damaged* if it has a dish or a seed, but not both a dish from 1 to 8 and a seed that's a whole number. The rest of the address is ignored.
- A damaged link says so, and pours a new field. That's of the dish that it names, if that's from 1 to 8, and otherwise of the dish that a plain address would open.

### Several pages

- Tabs on different fields keep both searches. On one field, an older page never overwrites newer work, clears a miss or a hint, or revives an ended search. That goes for a second tab, and for a page that Back brings up.
- A page with a search under way, even an untouched one, *catches up* when another page changes that field's search, or as soon as she returns to it. It says "You're back where you left off." If its saved search has gone, for whatever reason, the field starts afresh, and the page says so.
- If a page only learns of the change as she makes a move, it catches up and drops that move, which she aimed at a state that has gone.
- Catching up or starting afresh saves nothing, plays no note, and doesn't make the spikes rise again. Chalk and Broad stay as they were, so that a tap that she means as chalk isn't a guess.
- A reveal stays as it is, and so does a page on another field. A page whose search was never saved says nothing when it finds none kept, even if another has played that field to its end.

## What's proved, and what's only tested

    stet prove
    stet test    # the page tests need Chromium

The proofs cover the rules named here, but only parts of the page that uses them. **That a click, a key or a button has just the effect that its rule gives, and that the page shows the result, is only tested.** So is every rule above that isn't named here as proved. For the drawing, tests read pixels back.

- **Fields.** The rules about counts, nudges, flaws and the rim's never being a target are checked on every field as it's grown, and it's proved that those checks let no bad field through. That fields grow at all is only tested: at least a tenth of the tries succeed, and the page makes up to 1,000. So are the rim's width, and that spikes are drawn at their positions. A slow search for Voronoi neighbors, which shares no code with the triangulation, checks the counts again.
- **Scoring.** Points, misses, stars and when a search ends are proved. So is that every tap that scores, and every end of a search, adds to that dish's records and no other's, and that saving a search can't overwrite them. That the browser stores them and reads them back is only tested.
- **Sound.** It's proved that muting stops new notes, as far as the speaker. That the speaker doesn't put a note off is checked on every call. Tests check which notes are played and when, but none hears the browser, so a delay after that check, or in a note's volume, would get past.
- **Hints and the reveal.** The extra row's course is proved, and so is that a hint cheapens one flaw and touches no other. Where a row starts, and the rows beside it, are only tested.
- **Taps.** It's proved that a finger never scores or misses without a ring, that a first tap only rings and says the same whatever the count, and that other taps by a pointer need no ring. What counts as a tap, that ringing is silent, the keys, and when the ring stays and goes are only tested.
- **The rise.** It's proved that no move then changes the finds, misses, hints or chalk, or ends the search, and that no tap rings a spike. How long it lasts, and how the buttons look, are only tested.
- **Chalk.** It's proved that chalk is free and silent, that no tap is a guess while it's on, where marks can be, that none of it outlasts the search, and just what a mark, a line and Wipe change. That Undo goes back through every change is only tested, against a slow model.
- **Broad chalk.** It's proved which spikes are in a cluster, just what a broad tap ticks, that an Undo straight afterward takes those back, and that its words tell only whether the chalk changed. So is how Chalk and Broad switch each other. That a six's cluster is its neighbors, and that Broad goes off with a search or a field, are only tested.
- **Kept searches.** It's proved that each change asks for a save, that an ending asks to forget it, and that a search comes back from its saved form just as it was. Saved finds, misses and hints are proved to be accepted only if play could have left them. Writing to the browser and reading back, dropping chalk that doesn't fit, and which 20 are kept are only tested. The tests hold searches and records in today's saved form.
- **Which field opens.** It's proved which addresses are damaged, that their seeds are ignored, and that any dish and seed that are written out are read back the same. That a link keeps its field is only tested, by fingerprints of 32 fields of each dish. Any change to how fields are grown or accepted may break the links that have been sent, and one that alters only a rare field could get past those.
- **Several pages.** It's proved that a page saves or ends a search only after seeing that storage has what it last knew of. Catching up is proved to save no search or record, play no note, remove the ring and leave Chalk and Broad alone. That what a page last knew of is what it shows, when it catches up, and what it then shows are only tested, partly by drawn moves against a model with one search.

The proofs are about one page at a time, and say nothing about a call that panics. Those about the page's state rely on Stet's experimental model of a page. The claims in app.stet name `Round.tap`, `Round.take_hint` and `Round.give_up`, so a new way to change a round would need a claim of its own.

The tests can imitate a finger and a mouse, but not a pen, a Mac's click with Ctrl, or the menu that a phone offers a resting finger. Their browser loads the page again for Back, so they imitate a page from its memory by a hidden one that has missed the saves.

## Limits

- Give up doesn't ask, and can't be undone.
- Zoomed in, a short drag from a ringed spike can take it.
- She isn't told when a save is refused. If the browser then takes another page's save of that field, her page catches up, and loses what it couldn't save.
- A browser has no lock on its storage, so if two pages save one search within a few milliseconds, one change could be lost.
- A 21st search drops the oldest, a reload makes a Wipe final, and one damaged record resets them all, each without warning.
- Reloading a damaged link pours another field, and its dish's dot may then not lead back to the first.
- A link that's cut off inside its seed, such as `seed=2` for `seed=29`, isn't damaged, and opens another field without a word.
- A hint that starts inside the rim has another flaw right behind it.
- The shape of broad chalk's ticks can tell her something about a flaw.
- On a visit's first field, the keys wait for Tab or a click on the dish.
- A line to a rim spike needs a pointer.
- The puzzle is visual, so it can't be solved with a screen reader.
- Stet's pages are experimental. This one has only been tried in Chromium, and nobody has listened to its notes.

## The code

It's all in site/src. `stet run --watch` follows your edits, and `stet release` writes the site to site/dist.

| Job | Code | Page tests |
|-|-|-|
| Neighbors and nudges | point, triangulation, estimate, bounds, nudge, mesh, and neighbors, which is all proof | |
| Growing a field | dish, lattice, growth, field | |
| Moves and scores | round, records, scores, and game, which holds a sitting | game, scores |
| Hints and the reveal | rows, ending | hints, paint_ending, panel |
| Taps and keys | board, press, stage, lamp | press, ring, keys |
| The rise and other timing | timeline | rising |
| Chalk | chalk, cluster, chalking | chalking, broad, paint_chalk |
| Kept searches | search, kept, sitting | kept |
| Which field opens | links, opening | links, shelf, kept |
| Several pages | following | following |
| Drawing | scene, gloss, pen and the paint_ files | board, paint_numbers |
| The rest of the page | app, panel, legend, shelf, words, sound, speaker | app, panel, sound, speaker |

The tests share their helpers in playing.tests and their fields in samples.tests.

The page uses Stet's look, icons, tooltips, toasts and extra/undo. It leaves out extra/zoomable, whose drag and arrow keys are needed for the light, so a phone uses the browser's own pinch zoom. It leaves out widgets/shortcuts too, since its few keys belong to the canvas and the chalk's buttons, and not to the whole page. Searches are kept with `Storage`, a key for each, since one slot could lose another tab's save, and `storage.records` isn't ready when the first field opens.
