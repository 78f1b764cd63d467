# Carve a Marimba

Eight rough wooden bars clunk. Shave their undersides until they sing.

The page works out each bar's main note and two overtones from its thickness, shows how it flexes, and synthesizes its sound. It's written in Stet, whose pages are experimental, and it has only been tried in Chromium.

    stet run --watch    # serves it at http://127.0.0.1:8080
    stet test           # runs the tests, some of them in Chromium
    stet test --scripts # also tries the built page's sound, keys, touch, contrast, storage, workers and a crash
    stet prove          # proves the claims

## How to use it

- **Carve** by clicking, dragging or holding under the big bar, until its three needles are in their green bands. The charts below it show what a shaving in each place would do.
- **Strike** it by clicking its top, or above the scraper with V. Where you hit it changes which tones you hear.
- **Play** the set at any time with A S D F G H J K, or 1 to 8, or leave a tune running while you carve. Click a bar to put it on the bench.
- **Choose a concert pitch** beside the set: A = 440, 442 or 443 Hz.
- **Get help** from the green mark, which is the suggested cut, or let the apprentice take one after another.
- **Watch the outlook,** which says whether those cuts would tune the bar. If they wouldn't, press Back on course, or put back one shaving at a time.

The keys for carving are listed at the foot of the page.

## The rules

1. Thickness is kept in whole shavings of 0.25 mm, in 29 sections along each bar, and never drops below 30 shavings.
2. Undo and Redo bring back exactly the wood that the bar had, step by step. A reload keeps the nearest 300 steps each way, if there's room to save them.
3. The suggested cut is the single shaving that most reduces the tuning error, and none is offered if none helps.
4. Nothing that's wrong with a saved history costs a bar its wood, or takes it below the safe minimum.
5. The outlook is true of the wood and the pitch that are shown. If it says 77 cuts, exactly 77 suggested cuts tune the bar, and if it says off course, they stop where it says.
6. Back on course stops at the latest wood in the history that's on course, or changes nothing.
7. Going back only ever gives wood that the bar really had, and Redo leads exactly to the wood that was left. A new cut or a fresh bar discards the steps to redo.
8. Choosing a concert pitch never changes any bar's wood or history, and at 440 every goal is just what it was before there was a choice.

In more detail:

- **A shaving** is one layer thick and five sections long. In a hollow, the curved blade also takes a layer from the walls: from a section that's 3, 4 or 5 from its center, if that's at least 8, 16 or 24 shavings thicker than the center. It spares any section that's at the minimum, and is refused if its center is.
- **A bar is in tune** when its main note is within 10 cents of its goal, and its overtones are within 25 and 40 cents of 4 and 10 times that main note. The **tuning error** is the root of the summed squares of the whole cents by which they overstep those limits. Of two equally good cuts, the left one is suggested.
- **There's one concert pitch for the whole set.** A bar's goal is its note at A = 440, times that pitch, divided by 440. The needles, the tuning error, the count of bars in tune, the suggested cut and Hear the goal follow a change at once, and the outlook and the marks are worked out again. A bar still sounds at the pitches that its wood gives, though the tube under it follows the goal.
- **A change of pitch** isn't a step to undo. It ends any stroke under way, calls Back on course off, and clears what that found, but a tune keeps playing. Choosing the pitch that's already chosen does nothing.
- **The pitch is saved in the browser,** and a change in another tab acts as one in this tab. The page opens at 440 unless one of the three is saved, but an open tab keeps its pitch if the save is damaged or removed. A pitch that can't be saved holds, with no notice, until a reload or until another tab saves a different one. Unlike wood, a pitch whose save failed or was removed isn't saved again with the next change, or by choosing it again. A tab that only learns of a new pitch as a cut is asked for shows it and takes no cut, while Undo and Redo go ahead.
- **A fraction of a cent isn't a help.** Cuts are ranked by whole cents.
- **The suggestion looks one shaving ahead,** and it and the apprentice carry on even off course.
- **A click above the dotted line strikes the bar,** even on the green mark, so on thin wood only the mark's tip cuts.
- **A bar is on course** if it's in tune, or if taking every suggested cut would tune it. Off course needn't mean ruined, since a clever hand may still tune it.
- **The outlook** of an untuned bar on the bench gives the cuts to go, or the tuning error at which they'd stop. It reads "Looking ahead…" for up to three seconds after a change, but a known outlook follows a suggested cut at once. Off-course bars are marked in the set, which may take longer. Carving, playing and tunes never wait for either.
- **Undo takes back a stroke:** a click, a whole drag, the apprentice's turn, or a swap for a fresh bar, which asks nothing first. Each bar has its own history, with no limit in a lone tab that stays open. A stroke stops by itself when the bar comes into tune.
- **Put back a shaving,** or Z, takes back just the latest shaving. That splits its stroke for good: what's left is a step to undo, and the shaving is one to redo. It's disabled on an uncarved bar, or with nothing to undo.
- **Back on course,** or M, works while the outlook is off course. It looks back through the history, shaving by shaving, showing its progress and leaving the wood alone. The strokes that it passes become Redo steps, and one that it stops inside is split in two. Pressing it again, changing bars or the pitch, or a change to that bar's wood or history from any tab calls it off. A refused cut isn't a change, and holding M is one press. What it did or didn't find is shown until the next such change. It doesn't look at the steps to redo, so it may advise Fresh bar, which discards them, even when Redo would give a tuned bar.
- **Put back a shaving and Back on course both end any stroke under way,** as Undo does. While one is disabled, its key does nothing.
- **The outlook and Back on course may need the network,** to load the script that works them out. Without it, each either finishes as usual or says within three seconds that it needs the network, and carries on by itself once that's back. They say so too while a slow network or device takes over a second and a half to start that script. A request that's never answered can cost them a minute.
- **Each bar is saved in the browser with its history:** its nearest 300 Undo steps and its nearest 300 Redo steps, each with its shavings. Each press of X or C is a step, so 300 of them push all earlier wood out of the save. After a reload or in a new tab, a stroke that was under way has ended, and is one step. If there's room for the wood but not its history, the wood is saved alone, with no notice, and the history is tried again with the next change. A reload before then loses it, even if it holds a tuned bar. Wood is never paired with other wood's history, and no bar's saved history is dropped to make room for another bar.
- **After a crash, saved work comes back, whatever is pressed.** The page may open on older wood, so it saves nothing until the browser has looked for newer saves, which usually takes under a second. A change in that moment shows at once. It's dropped if a newer save of that bar or of the pitch turns up, or if the page is closed first, and otherwise it's saved.
- **That wait has a limit of ten seconds.** If the browser hasn't answered by then, or refuses, the page saves what it shows, and a change can then replace work that hasn't come back.
- **A tab takes in another tab's work on a bar,** with that bar's saved history in place of its own, so Undo takes back the latest stroke, whichever tab made it. That includes work that left the wood as it was, such as a cut and its Undo. Any stroke on that bar ends, and the other seven are left alone. A tab that only learns of the work as Undo, Redo, Put back a shaving or Back on course is pressed, or while it's looking back, shows it and does no more.
- **Saved wood that breaks rule 1 is ignored.** If the wood is good, but any of its history is unreadable, breaks rule 1 or has shavings that don't add up to their stroke, the bar opens with that wood and no history. A tab that's open keeps its wood and history if their save is damaged or removed, and saves them again with the next change.
- **Saves from earlier versions** open with their wood and any history that they have. Their strokes come back whole, each counting as one shaving. A set that was saved under one key is read, whole or not at all, for the bars that have no save of their own.
- **Saving has two more limits.** If two tabs change one bar within milliseconds, one loses its change. Wood that couldn't be saved gives way if another tab carves that bar, and isn't kept as a step to undo. Its warning stays up until this tab's next change.
- **Sounds that the browser doesn't allow yet don't pile up.** Only the latest one is played once it does, or the latest chord. So a finger's first drag or hold is silent, and the bar is heard once as it lifts.
- **A key that types a character which isn't on a US keyboard** acts as the US key in its place. Any other goes by what it types, and the top row's digits also play by their places. One press never does two things.
- **On a phone** of 390 by 720, the first screen has the bar, its three needles, the outlook, Undo, Take the suggested cut and Back on course. The bar doesn't move as the outlook changes. The words of advice come below those buttons, and each chart's figure stands above its columns. A tap lays no highlight over anything. On a phone that's on its side, the needles and Undo are below the first screen.
- **With forced colors on,** the gauges, the charts' figures and pressed buttons take the theme's colors, so a band is then its highlight color and not green.
- **The bar is an ideal thin beam,** with no shear or twisting, so don't cut real wood from these numbers. The pitches and shapes are computed, while how loud and long each tone rings is a design choice. The picture exaggerates thickness and motion.

## What's proved

**The wood**

- Every thickness is a whole number from 30 to 100. A shaving takes one layer from just the sections that are given above, and leaves the rest as they were.
- Work on one bar leaves the other seven and their histories alone. No shaving is taken once a stroke has ended.

**Going back**

- After a stroke of any length, or a swap for a fresh bar, Undo brings back exactly the earlier wood and the earlier steps to undo. Redo exactly reverses Undo.
- Every change to the wood can be undone in that way, apart from going back and taking in another tab's work. A new shaving or swap keeps all the steps to undo, but discards those to redo.
- Putting back any number of shavings gives just the wood from that many ago, and keeps the history behind it. Redo then leads exactly to the wood that was left, with the same steps still to redo. A swap counts as one shaving.
- A stroke's recorded shavings always add up to that stroke.

**The suggested cut and the outlook**

- Cuts are ranked by the sum of squares that's given above. The tuning error that's shown is its root, rounded up, so two cuts that show the same error may not be tied. It's zero just when all three tones are within their limits.
- The suggested cut is the best of all 29, and the leftmost if there's a tie. One is offered if, and only if, some shaving helps. So there's none for a bar that's in tune, or where the wood is at the minimum.
- An outlook is given only for the bar, the pitch and the wood that it's true of. On course, exactly that many suggested cuts tune the bar, and the count is zero only if it's in tune already. Off course, the cuts stop out of tune, at the error that's given.
- Working out the tones, the suggestion and the outlook always ends, and never panics.

**Back on course**

- It starts only on wood that's off course. It goes back to the latest earlier wood that's on course, or else changes nothing.
- It says that it found nothing only if all the earlier wood in the history is off course. It doesn't look at the steps to redo.
- It stops looking when this tab changes bars, or when the pitch or that bar's wood or history changes in this tab.

**The concert pitch**

- Choosing a pitch leaves all eight bars' wood and histories as they were. A new pitch ends any stroke and calls Back on course off, and the same pitch changes nothing.
- No work on the wood changes the pitch. At 440, each goal is exactly its bar's note.

**Saves**

- The text that's made for a bar's save holds its wood and its nearest 300 steps each way, with their shavings, and reads back exactly. A pitch's text reads back too, and only 440, 442 and 443 are read as a pitch.
- A bar that's opened from that text has no stroke under way. Any 300 presses of Undo, Redo and Put back a shaving give the same wood as they would have without the reload.
- Taking in another tab's save replaces that bar's wood and history, ends any stroke on it, and leaves the other seven alone. The save is passed over only if it has the same wood, and either no history or the one that this tab would save.
- Saves go only to the part of the browser's storage that Stet restores after a crash, and the pitch goes only under its own key. Neither is saved until the page has ended its wait for newer saves.

### Where the proofs stop

- **The tones aren't proved right.** "In tune", the suggestion, the outlook and Back on course all go by the tones that the page works out, which are only tested.
- **The proofs are about the rules, and not the screen.** It's only tested that each gesture calls the right rule, with the wood and the pitch that are shown, that the page shows the answer, and that a search is kept going to its end.
- **It isn't proved that your work gets saved, or comes back.** When to save, what to leave out if the storage is full, and when to take in another tab's save are only tested. So is the end of the wait after a crash, which relies on Stet answering for a stored file only once it has put the saves back. Its guides don't promise that.
- **New code could go around the rules of undo.** They're proved of every method of `Bars`, the one record that holds the page's wood, and the compiler stops a handler from calling `Bars.new`. That wouldn't stop code from putting back an old copy of the record, or from bypassing the methods inside bars.stet.

## What's checked at run time

- Saved wood, and each step of a saved history, is checked against rule 1 as it's read, and each stroke's shavings are replayed to see that they add up. A history that someone has changed so that it still does passes for a real one, as does a stroke that's been made to look like an earlier version's.
- Some indexes and sums in the views, the gestures and the sound aren't proved safe, and would panic if they were wrong.

## What's only tested

- The tones that the error is measured from. They're compared with the textbook's for an even bar, and to within 3 cents with an exact solution for generated carvings and for jagged wood of any allowed thickness. Turning them into cents is tested on examples.
- Taking every suggested cut tunes each of the eight fresh bars, at each of the three pitches. So an uncarved bar that's off the bench goes unmarked without being looked at.
- The goals at 442 and 443, for all eight bars, and that the figures and sounds follow the pitch (pitch.tests). saved_pitch.tests tries reloads, two tabs, bad saves and a full storage.
- The gestures, and where a stroke ends. A drag also ends if a second button is pressed (test/buttons.mjs) or the window loses the focus, though the apprentice carries on. sessions.tests shuffles clicks, drags, keys, pitches, reloads and another tab's cuts, and compares what's drawn, saved and undone with a plain model.
- Saving, including two tabs that carve at once, a tab that has missed another's save, and a full storage. saving.tests also delays and damages the saves. test/storage.mjs fills Chromium's own storage, so that wood is saved alone.
- That a bad history costs no wood. saves.tests cuts a history short, and spoils it, at every character, and history.tests does the like to an open page.
- That Undo, Redo, Put back a shaving and Back on course stop at another tab's work that they've only just learned of.
- Where a stroke is split. carving.tests compares generated histories with a model that keeps every wood.
- What the page says of the outlook and of Back on course, the marks in the set, and when the two buttons are disabled. The three seconds are tested on a simulated clock. By hand, on the built page, an outlook took 0.3 to 0.7 seconds, and Back on course took 2.4 seconds to put back 37 shavings. test/look_ahead.mjs checks that real workers do that work while the page stays free, and that one which fails to load is replaced.
- A lost network. test/no_network.mjs and test/bad_networks.mjs refuse, stall and spoil the workers' script, time the words, and wait for the answers. slow/lost_request.mjs never answers, and isn't run by `stet test`.
- Long histories on the built page. test/long_history.mjs undoes 305 steps, or 300 after a reload, and test/storage.mjs fails if a shaving takes three times as long with all eight histories full, even of strokes of 420 shavings.
- A crash. test/crash.mjs kills Chromium ten seconds after a set is tuned, and finds it tuned on the next start, at its pitch and with steps to undo. test/key_after_crash.mjs presses a key in that start's first moment. test/early_changes.mjs makes eight kinds of early change with a slow disk, and also cuts early with no crash, with a disk that never answers and with storage refused.
- The keys, the figures and drawings, the tunes, and which tones are sent to the speaker. test/layouts.mjs and test/every_key.mjs send the keys of other layouts, and phone.tests measures a phone's first screen. test/forced_colors.mjs measures the contrast of the words, gauges and charts in Chromium's two high-contrast themes, and test/tap_highlight.mjs takes pictures just after taps.
- The sound itself. test/sound.mjs records the built page in Chromium, and checks that a bar can be heard at the three pitches shown, that a rough one clunks and a tuned one rings, that a shaving can be heard, that a visit's first sound is as loud as later ones, and that a chord of all eight, rough or tuned, doesn't clip. It can't tell whether they sound good. test/touch.mjs checks that a finger's first tap starts the sound. test/first_sound.mjs and test/late_speakers.mjs meter the live output, and check that a first gesture is at most a fifth louder than a later one, by touch or on speakers that start late.

## The code

It's in site/src, with the tests and styles beside the files that they're for.

| Files | What they have |
|-|-|
| wood, strokes, carving, bars, saves, advice, course | The rules, and their claims |
| vibration, tuning, timbre | From thickness to tones, error and sound |
| notes, tunes, drawing | The eight bars and their goals, the scores, and a bar's outline |
| workshop, scraper, mallet, controls | The state, and what changes it |
| lookout | The outlook and Back on course's search, worked out in workers |
| shelf | The saves in the browser's storage |
| app, bench, flex, tones, tools, marimba, player, guide | The views |
| speaker | Web Audio, behind a port |

The page uses Stet's look, icons and widgets/shortcuts. The keys that play notes are handled directly, since they mustn't repeat when they're held. Concert pitch is the look's segmented buttons, since radio buttons would need the arrow keys that move the scraper, and a select would take the keys that carve. The page leaves out extra/undo, which forgets its oldest steps and keeps its history private, because exact undo is a rule that's proved here. What Back on course says isn't in widgets/toasts, because it takes the place of the progress, has to go when the wood changes, and would cover the buttons on a phone. The three rows of tones aren't an extra/data_table, because they're charts that have to line up under the bar.
