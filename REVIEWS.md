# Reviews

## 2027-01-08, at d9905ca

One bug was found. The built page was driven in Chromium, with real key, mouse and touch events.

### Bug: just after a crash, one cut or Undo loses a tuned bar for good

**Input.**

1. On a first visit, press X and wait six seconds.
2. Let the apprentice tune C4 and then D4. The page says "2 of 8 in tune".
3. Wait ten seconds, and kill the browser with SIGKILL.
4. Start it again, open the page, and press X as soon as the bar is drawn.

**The right answer.** C4's tuned wood is still there: on the bench, or one Undo behind the new cut. It was saved well before the crash. README.md says that saves come back after a crash, that Undo works through a reload, and that saving has only two limits, neither of which is this.

**What the page did.** It opened on the wood from step 1, with "0 of 8 in tune" and no sign that more was coming, and took the cut. D4 then came back, but C4 never did, even after a reload. It's 96 shavings thick in the middle and 2,016 cents out, and its history has only the two presses of X. The apprentice's 76 cuts are gone, and there's no notice.

That happened in three tries of three. A click under the bar loses it too, and so does Ctrl+Z. If nothing is pressed, or only another bar is cut, both bars come back.

It takes a quick hand. The old wood was shown for 0.2 to 0.45 seconds, and for a second with the processor slowed six times.

### For the owner to decide

README.md allows or names each of these, but they can cost someone their work. Each was tried.

1. **Should a lost history get a notice?** Tune C4, fill the browser's storage, press Fresh bar and reload. Undo is disabled and the tuned bar is gone, though the page gave no warning.
2. **Should wood that couldn't be saved be kept as a step to undo?** With two tabs open and the storage full, tune C4 in the first, which warns that it isn't saved. Make room, and press X in the second. The tuned bar is replaced, and Undo gives the rough one. The warning stays up, though what's shown is now saved.
3. **Should the pitch be saved again with the next change, as wood is?** Choose 442 while the storage is full, make room, press 442 again and tune C4. After a reload the pitch is 440 and C4 is out of tune, with no notice. Likewise, if the saves are removed under an open tab, its next cut saves the wood but not the pitch, and a tab that's then opened stays at 440 beside it.
4. **Are 300 saved steps enough, when each press of X is one?** Tune C4, press Fresh bar, take 308 single shavings and reload. Undo stops short of the tuned bar.
5. **Should Back on course mention Redo?** Open an off-course bar that was saved with no history, press Fresh bar, tune it, Undo twice and press M. The page says "Nothing in this bar's history is on course. Try Fresh bar." Two Redos would give the tuned bar, and taking that advice discards them.
6. **Is it fine that two tabs' cuts at the same instant count as one?** Pressing X in both, 15 times, took 15 shavings and not 30. The tabs did agree on the wood.

### What else was tried, and was right

- 700 random clicks, drags, Undos, Redos, put-backs, swaps, pitches, searches and reloads in two tabs, against a separate model of the blade and the history.
- On nine part-carved bars, at the three pitches, the suggested cut against all 29 shavings, and the outlook against taking every suggested cut.
- The apprentice on all eight bars, the ticket's figures at each pitch, the pitches that are played, and a change of pitch during a hold, a tune and the apprentice's turn.
- Two tabs' apprentices at once, two tabs choosing different pitches at once, a frozen tab, and leaving the page and coming back.
- Saves that were cut short or too thin, bad pitches, storage that's refused, and a crash a tenth of a second after a bar was tuned.
- Back on course after drags of 100 to 366 shavings. It took 12 to 27 seconds, and showed its progress.
- The keys with Caps Lock on and with the focus on each kind of control, and screens from 320 to 1,920 wide. From 375 up, the bar and the buttons stay put as the words change. At 320 the bar moves by 12 pixels, and at 360 the buttons move by 3.

Other browsers weren't tried, and nobody listened to the sound.

## 2027-01-08, a second look, at f4a2841

This looked where the review above didn't: the live sound, fingers, display settings, a lost network and earlier versions. It found two small bugs, and neither costs any wood. The code hasn't changed, so the bug and the questions above are still open.

### Bug: a finger's first drag ends in a loud burst of noise

**Input.** Open the page on a touch screen of 390 by 720. Before touching anything else, do as the hint says, and drag along the underside: four times from end to end, which takes 49 shavings in four seconds. Then lift the finger.

**The right answer.** The browser allows no sound until the finger lifts. Then the bar should be heard as it is after any other stroke. README.md says that a visit's first sound is as loud as later ones.

**What the page did.** It played all 49 scrapes at the same instant, on top of the bar's note. The output peaked at 0.91 of full scale, in three tries of three. When the same drag was made again in that visit, the scrapes peaked at 0.10 and the note at 0.39. A drag of 97 shavings peaked at 0.98, and holding still for two seconds at 0.81. A first tap is as loud as later ones.

### Bug: in high contrast, the three needles can't be seen

**Input.** Open the page with forced colors on, as a Windows contrast theme has them, and take some shavings. Chromium's `forced-colors: active` was used.

**The right answer.** Each gauge shows its needle. README.md says to carve until the needles are in their bands, and the page says "Bring all three needles into line".

**What the page did.** In both the dark theme and the light, each gauge had just the two edges of its band, with no needle or track. In the light one, the charts' figures were almost white on white too. The cents above each gauge could still be read.

### For the owner to decide

1. **Should the outlook work without a network?** Serve the page with `stet run`, press X 68 times, wait for the outlook, and stop the server. Press M three times, quickly, to start, stop and start Back on course. It was still at "shaving 1 of 68" after 20 seconds. Stop it and press Z three times, and the outlook stays at "Looking ahead…". Nothing says why, and README.md promises three seconds. It recovers when the server is back, and a host that lets the browser cache the scripts wasn't tried.
2. **Should a click on the green mark always cut?** On a fresh E4, press C 58 times, let the bar settle, and click the middle of the mark. It strikes the bar and takes nothing, since on thin wood most of the mark is above the dotted line. Its tip does cut.
3. **Should a tap turn the picture blue?** In Chromium's phone mode, a tap on the big bar covers the whole picture with the browser's blue highlight for a moment.
4. **Is a phone on its side meant to work?** At 720 by 390 the bar fills the rest of the first screen, with no needle or Undo in sight.

### What else was tried, and was right

- The tones of 34,000 random carvings, many dug to the minimum. A copy of the page's method was within 1.5 cents of a separate exact solution, and the page agreed with that copy on the worst 40.
- Some of the longest courses among 2,400 carvings, which ran to 140 cuts. On one of 136 the outlook took under a second, and Back on course put back 106 shavings in 24 seconds.
- Saves that were made by builds of four earlier versions, and a tab of each left open beside today's. No wood was lost, though work in a tab of the very first version shows only after a reload.
- A crash followed by three tabs at once, by an instant reload or by a second crash. Also a crashed tab, quitting just after a cut, 40 cuts that were each followed at once by a reload, and five tabs opened during the apprentice's turn.
- A tune left playing for six minutes, with no growth in memory or sound nodes. A held V, chords over a tune and fast drags didn't clip. While the apprentice carved, the tune's steps were within 25 ms of their length, or about 100 ms with the processor slowed four times.
- Two fingers, a pinch, a canceled touch, turning the phone during a hold, letting go outside the picture, double clicks, keys with Ctrl, Alt or Meta held, and keys after the focused button is disabled or goes.

Only Chromium was tried, with no real phone. The sound was measured, and nobody listened to it.
