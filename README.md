# The Spike With Five Neighbors

A puzzle on a 2D canvas. Magnetic liquid has risen into a honeycomb of spikes, and nearly all of them have six neighbors. Here and there a row quietly ends, and leaves a *flaw*: a spike with five neighbors beside one with seven.

Move the light with the pointer, a finger or the arrow keys, and tap either spike of a flaw (Enter taps too). A flaw is worth 100 points, or 50 after a hint, and the third miss ends the search. The reveal then joins the neighbors with lines, and follows each extra row to its end. There are eight dishes, and the later ones add jitter and patches with different alignments. Every pour is a new field, which you can send to a friend as a link. Your best stars and scores stay in your browser.

    stet run --watch    # serves it at http://127.0.0.1:8080
    stet test           # the page tests need Chromium
    stet prove
    stet release        # writes the site to site/dist

It's written in Stet, whose pages are experimental. It has only been tried in Chromium.

## The rules, and what's proved

**Neighbor counts come from triangulating the final positions.** Those are whole numbers, 200 to a spacing. In any field that can be played, each spike inside the rim makes a Delaunay triangle with each of its listed neighbors and the next, all the way round (mesh.stet). That the spikes are drawn at those positions is only tested.

**A field is rejected if a tiny nudge would change a count.** In any field that can be played, those triangles are still Delaunay after every spike has moved by up to 6 units along each axis, each in its own direction (mesh.stet, nudge.stet). That's 3% of the spacing, or about a pixel. It covers the sixes as well as the targets, since tapping a six costs a miss.

**Rim spikes are never targets.** Every flaw is a five and a neighboring seven, both inside the rim, and no spike is in two flaws. Every other spike inside the rim has six neighbors (field.stet). A tap on the rim changes nothing, and only a six is ever a miss (round.stet).

**Each flaw scores once, whichever of its spikes is tapped.** During a search, a tap on either spike adds the flaw's points if it hadn't been found, and nothing if it had. No other tap scores, and none does once the search is over (round.stet).

The rules about fields are checked on every field as it's grown, and one that fails is thrown away. What's proved is that the checks let no bad field through, and not that any field passes. The proofs say nothing about a call that panics.

It's also proved that adding a result never lowers a dish's best score or stars (records.stet).

## What's only tested

- Fields do grow. At least a tenth of the tries at each dish succeed, and the page tries up to 1,000 times.
- The counts agree with a slow search for Voronoi neighbors, which shares no code with the triangulation.
- Flaws don't touch each other, relaxing evens out the spacing, and later dishes have jitter and turned patches.
- The extra row runs to its five, and the rows beside it close the gap.
- A tap reaches the spike that it was aimed at, and a drag, a pinch or a resting finger isn't a tap.
- The figures, messages, stars, links and saved results, the keyboard, and the fit in small windows.
- The drawing. Tests read back pixels of the tips, marks, lines, rows, rings and tints.

No test listens to the sound. The puzzle is visual, so it can't be solved with a screen reader.

## Choices that the brief left open

- The rim is the outer 1.25 spacings of the dish. Its spikes are drawn smaller, and still count as neighbors.
- Two rows end at every five, 60° apart. The page follows one that comes from the rim if it can, and the longer if both do.
- Clearing a dish earns three stars, less one for any misses and one for any hints.
- Every dish is open from the start. A search that's under way isn't saved.

## The code

It's all in site/src.

| Job | Files |
|-|-|
| Neighbors and nudges | point, triangulation, estimate, bounds, nudge, mesh |
| Growing a field | dish, lattice, growth, field |
| Playing | round, rows, ending, records, and game, which has the state |
| Input | board, press, stage, lamp |
| Drawing | scene, gloss, pen and the paint_ files |
| The rest of the page | app, panel, legend, shelf, words, sound |

The page uses Stet's look, icons, tooltips and toasts. It leaves out extra/zoomable, whose drag and arrow keys are needed for the light, so a phone uses the browser's own pinch zoom. It leaves out widgets/shortcuts too, since its few keys belong to the canvas and not to the whole page.
