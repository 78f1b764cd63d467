# Carve a Marimba

This web page lets you find out how a marimba is tuned, by carving one. You start with eight rough wooden bars that clunk, and shave their undersides until they sing. The page works out each bar's main note and two overtones from its thickness, shows how it flexes, and synthesizes its sound.

It's written in Stet, whose pages are experimental, and it has only been tried in Chromium. Don't cut real wood from its numbers, since it treats each bar as an ideal thin beam.

## Tune your first bar

Run `stet run` in this folder, and open http://127.0.0.1:8080. On a first visit, the bar C4 is on the bench, which is the large picture. This example digs too deep on purpose, and then recovers.

| Press | What happens | What the page then says |
|-|-|-|
| A | C4 clunks. | "2,041 cents" of tuning error, and "On course: 77 cuts to go" |
| X | You take a shaving from the middle. | "97 shavings, 24.25 mm" |
| X, 67 more times | You dig to the safe minimum. | "Off course: the suggested cuts would stop 255 cents short" |
| M | Back on course finds wood that the suggested cuts can tune. | "Put back 7 shavings." and "On course: 49 cuts to go" |
| C, 49 times | You take each suggested cut, and C4 rings. | "This bar is in tune" and "1 of 8 in tune" |
| N | D4 goes on the bench. | "On course: 70 cuts to go" |

You can hold X or C down, and the foot of the page lists the other keys. You can also carve by clicking, dragging or holding under the bar, until its three needles are in their green bands. The charts show what a shaving in each place would do, and the green mark is the suggested cut. The apprentice takes one suggested cut after another for you.

Click the bar's top, or press V, to strike it. Where you hit it changes which tones you hear. The keys A S D F G H J K, or 1 to 8, play the set at any time, and you can leave a tune running while you carve. Click a bar in the set to put it on the bench.

## What's proved

`stet prove` proves these for every input. The words are explained under [The rules](#the-rules).

- **The wood.** Every thickness is a whole number from 30 to 100, and a shaving takes one layer from just the sections that the rules give. Work on one bar leaves the other seven alone, and no shaving is taken once a stroke has ended.
- **Undo and Redo.** Undo brings back exactly the wood and the steps to undo from before any stroke or fresh bar, and Redo exactly reverses it. Every change to the wood can be undone, apart from going back and taking in a newer save.
- **Putting back shavings** gives just the wood from that many ago, and keeps the history behind it. Redo then leads exactly to the wood that was left. A stroke's recorded shavings always add up to that stroke.
- **The suggested cut** is the best of all 29, and the leftmost in a tie. One is offered if, and only if, some shaving helps. The tuning error is zero just when the bar is in tune.
- **The outlook** is given only for the bar, the pitch and the wood that it's true of, with the exact count or error. Working out the tones, the suggestion and the outlook always ends, and never panics.
- **Back on course** starts only off course, and goes to the latest earlier wood that's on course, or changes nothing. It finds nothing only if all the earlier wood is off course. It stops looking when this tab's bar, pitch, wood or history changes.
- **Choosing a pitch** changes no wood or history, and no work on the wood changes the pitch. At 440, each goal is exactly its bar's note.
- **A save's text** reads back exactly, and only 440, 442 and 443 are read as a pitch. Any 300 presses of Undo, Redo and Put back a shaving give the same wood with or without a reload. Taking in a save replaces just that bar's wood and history, and ends any stroke on it.
- **Saves are written** only where Stet restores them after a crash, and only once the page has ended its wait for that. The pitch goes only under its own key.

The rules of undo are proved of every method of `Bars`, the one record that holds the wood. New code could still go around them, by restoring an old copy of that record or by bypassing the methods inside bars.stet.

Saves are checked as they're read: each wood against the limits on thickness, and each stroke by replaying its shavings. A forged history that passes those checks is taken for a real one. Some indexes and sums in the views, the gestures and the sound are also checked only as they run, and would panic if they were wrong.

## What's only tested

`stet test` runs the tests in site/src. `stet test --scripts` adds those in test/, which drive the built page in Chromium. The one in slow/ is run by hand, with the built site's folder in `SITE`.

- **The tones aren't proved right,** though every proof about tuning goes by them. They're compared with the textbook's for an even bar, and to within 3 cents with an exact solution for generated carvings. The suggested cuts are shown to tune all eight fresh bars at all three pitches.
- **The screen.** It's only tested that each gesture and key calls the right rule, that the page shows the answer, and that a search is kept going to its end. Shuffled visits and generated histories are compared with plain models. Other tests try keyboard layouts, phones, forced colors and reduced motion.
- **That your work is saved and comes back.** The tests try reloads, two tabs at once, damaged saves, older formats, a full storage, full histories and a killed browser. The wait after a crash relies on Stet answering for a stored file only once it has put the saves back, which its guides don't promise.
- **Workers and the network.** The tests check that the page stays free while it looks ahead, and they refuse, stall and spoil the workers' script.
- **The sound** is recorded, and checked for its pitches, its loudness from the first touch, and clipping. No test can tell whether it sounds good.

## The rules

### What must always hold

1. Thickness is kept in whole shavings of 0.25 mm, in 29 sections along each bar, and never drops below 30 shavings.
2. Undo and Redo bring back exactly the wood that the bar had, step by step. A reload keeps the nearest 300 steps each way, if there's room to save them.
3. The suggested cut is the single shaving that most reduces the tuning error, and none is offered if none helps.
4. Nothing that's wrong with a saved history costs a bar its wood, or takes it below the safe minimum.
5. The outlook is true of the wood and the pitch that are shown. If it says 77 cuts, exactly 77 suggested cuts tune the bar, and if it says off course, they stop where it says.
6. Back on course stops at the latest wood in the history that's on course, or changes nothing.
7. Going back only ever gives wood that the bar really had, and Redo leads exactly to the wood that was left. A new cut or a fresh bar discards the steps to redo.
8. Choosing a concert pitch never changes any bar's wood or history, and at 440 each goal is exactly its bar's note.

### Carving and tuning

- **A shaving** is one layer thick and five sections long. In a hollow, it also takes a layer from a section that's 3, 4 or 5 from its center, if that's at least 8, 16 or 24 shavings thicker than the center. It spares any section that's at the minimum, and is refused if its center is.
- **A bar is in tune** when its main note is within 10 cents of its goal, and its overtones are within 25 and 40 cents of 4 and 10 times that main note.
- **The tuning error** is the root of the summed squares of the whole cents by which the tones overstep those limits, rounded up. Cuts are ranked by that sum, so a fraction of a cent isn't a help, and two cuts that show the same error may not be tied. Of two equally good cuts, the left one is suggested.
- **The concert pitch** is 440, 442 or 443 Hz for the whole set. A bar's goal is its note at A = 440, times that pitch, divided by 440. The figures, the suggested cut and Hear the goal follow a change at once, and the outlooks are worked out again. A change isn't a step to undo, and choosing the same pitch does nothing.

### Strokes and going back

- **Undo takes back a stroke:** a click, a press of X or C, a whole drag, the apprentice's turn, or a swap for a fresh bar, which asks nothing first. Each bar has its own history, with no limit in a lone tab that stays open.
- **A stroke ends** when you let go, another begins, or the bar comes into tune. Undo, Redo, Put back a shaving, Back on course, Fresh bar, a change of bars or pitch, another tab's work on that bar and a reload all end it too. A drag also ends if a second button is pressed or the window loses the focus, though the apprentice carries on. After a reload or in a new tab, a stroke that was under way is one step.
- **Put back a shaving,** or Z, takes back just the latest shaving, and a swap counts as one. That splits its stroke for good: what's left is a step to undo, and the shaving is one to redo. It's disabled on an uncarved bar, or with nothing to undo.

### The outlook and Back on course

- **A bar is on course** if it's in tune, or if taking every suggested cut would tune it. A clever hand may still tune one that's off course. The suggestion looks just one shaving ahead, and it and the apprentice carry on even off course.
- **The outlook** of an untuned bar on the bench gives the cuts to go, or the tuning error at which they'd stop. It follows a suggested cut at once if it's known, and otherwise reads "Looking ahead…". Off-course bars are marked in the set. Carving, playing and tunes never wait for either.
- **Back on course,** or M, works while the outlook is off course. It looks back through the history, shaving by shaving, showing its progress and leaving the wood alone. The strokes that it passes become Redo steps, and one that it stops inside is split in two.
- **It's called off** by a second press, a change of bars or pitch, or a change to that bar's wood or history from any tab. Those changes also clear what it says it found. A refused cut isn't a change, and holding M is one press.
- **Both may need the network,** to load the script that works them out. Without it, each either finishes as usual or says that it needs the network, and carries on by itself once that's back.

Limits:

- "Looking ahead…" lasts up to three seconds, and so does the wait to hear that the network is needed. The marks in the set may take longer.
- The page also asks for the network while a slow network or device takes over a second and a half to start the script. A request that's never answered can cost a minute.
- Back on course doesn't look at the steps to redo. So it may advise Fresh bar, which discards them, even when Redo would give a tuned bar.

### Saving

- **Each bar is saved in the browser after every change,** with its history and its strokes' shavings. Wood is never paired with other wood's history. The pitch is saved as it's chosen, and the page opens at 440 unless one of the three is saved.
- **If the storage is full,** the wood is saved alone, or else the page warns that it isn't saved. What was left out is tried again with the next change, and no bar's history is dropped to make room for another bar.
- **Saved wood that breaks rule 1 is ignored.** If the wood is good, but any of its history is unreadable, breaks rule 1 or doesn't add up, the bar opens with that wood and no history. An open tab keeps its wood, history and pitch if their save is damaged or removed, and saves the wood and history again with the next change.
- **Saves from earlier versions** open with their wood and any history that they have. A stroke that was saved without its shavings counts as one. A set that was saved under one key is read, whole or not at all, for the bars that have no save of their own.
- **After a crash, saved work comes back, whatever is pressed.** The page may open on older wood, so it saves nothing until the browser has looked for newer saves, which usually takes under a second. A change in that moment shows at once. It's dropped if a newer save of that bar or of the pitch turns up, or if the page is closed first, and otherwise it's saved.

Limits:

- A save holds 300 steps each way, so 300 presses of X or C push all earlier wood out of it.
- There's no notice when wood is saved without its history. A reload then loses that history, even if it holds a tuned bar.
- A pitch that can't be saved holds, with no notice, until a reload or until another tab saves a different one. A pitch whose save failed or was removed isn't saved again by the next change, or by choosing it again.
- The wait after a crash lasts at most ten seconds. If the browser hasn't answered by then, or refuses, the page saves what it shows, and a change can then replace work that hasn't come back.

### Other tabs

- **A tab takes in another tab's work on a bar,** with that bar's saved history in place of its own, so Undo takes back the latest stroke, whichever tab made it. That includes work that left the wood as it was, such as a cut and its Undo. The other seven bars are left alone. Another tab's change of pitch acts as one in this tab.
- **A tab may only learn of that as something is pressed.** If it's work on the bar on the bench, then Undo, Redo, Put back a shaving and Back on course show it and do no more. If it's a new pitch, a cut isn't taken, while Undo and Redo go ahead.

Limits:

- If two tabs change one bar within milliseconds, one loses its change.
- Wood that couldn't be saved gives way if another tab carves that bar, and isn't kept as a step to undo. Its warning stays up until this tab's next change.

### Sound, keys and screens

- **A bar sounds at the pitches that its wood gives,** though the tube under it follows the goal. A tune keeps playing through a change of pitch.
- **Sounds that the browser doesn't allow yet don't pile up.** Only the latest one is played once it does, or the latest chord. So a finger's first drag or hold is silent, and the bar is heard once as it lifts.
- **A key that types a character which isn't on a US keyboard** acts as the US key in its place. Any other goes by what it types, and the top row's digits also play by their places. One press never does two things, and a disabled Put back a shaving or Back on course does nothing by its key.
- **On a phone** of 390 by 720, the first screen has the bar, its three needles, the outlook, Undo, Take the suggested cut and Back on course. The bar doesn't move as the outlook changes. The words of advice come below those buttons, each chart's figure stands above its columns, and a tap lays no highlight over anything.
- **With forced colors on,** the gauges, the charts' figures and pressed buttons take the theme's colors, so a band is then its highlight color and not green.

Limits:

- A click above the dotted line strikes the bar, even on the green mark, so on thin wood only the mark's tip cuts.
- On a phone that's on its side, the needles and Undo are below the first screen.
- The beam has no shear or twisting. Its pitches and shapes are computed, while how loud and long each tone rings is a design choice. The picture exaggerates thickness and motion.

## The code

It's in site/src, with the tests and styles beside the files that they're for. The page tests share visitor.tests, and the scripts share test/support.

| Files | What they have |
|-|-|
| wood, strokes, carving, bars, saves, advice, course | The rules, and their claims |
| vibration, tuning, timbre | From thickness to tones, error and sound |
| notes, tunes, drawing | The eight bars and their goals, the scores, and a bar's outline |
| workshop, scraper, mallet, controls | The state, and what changes it |
| saving, shelf | When the page saves and what gives way, and the browser's storage |
| lookout, workers | The outlook and Back on course's search, and the wait for a worker |
| speaker, mixer, first_sound | Web Audio, behind a port |
| app, summary, bench, flex, tones, tools, marimba, player, guide | The views |

The page uses Stet's look, icons and widgets/shortcuts, and leaves these parts out:

- extra/undo forgets its oldest steps and keeps its history private, while exact undo is a rule that's proved here.
- widgets/toasts doesn't suit what Back on course says, which takes the place of its progress, has to go when the wood changes, and would cover the buttons on a phone.
- extra/data_table doesn't suit the three rows of tones, which are charts that have to line up under the bar.
- widgets/shortcuts doesn't handle the keys that play notes, since they mustn't repeat when they're held.
- Concert pitch is the look's segmented buttons, since radio buttons or a select would take the keys that carve.
