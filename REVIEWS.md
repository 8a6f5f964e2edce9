# Reviews

## 2027-01-09, of d52650c

### What I tried

- **The built page in Chromium,** by mouse, finger and keys: the help, a second finger or a second button during a hold, letting go over a panel, going back and returning, and 4,000 random inputs. Nothing panicked, and no press stuck.
- **The layout** in over 2,000 windows from 320 by 568 up, with a mouse and a touch screen, the score open and closed, in the present and the past. No panel overlapped another, or lay over water where README.md rules that out.
- **The pond's rules,** with the project's referee watching twelve ponds under some nine minutes each of rammed pads, eddies and wound decoys. None was broken. Four more ponds ran for an hour alone without a panic.

### Bugs, worst first

**1. In a low, wide window, a press between the score and the buttons throws away the rest of the night.**

- *Input:* open the page at 664 by 390 on a touch screen. At tick 3600, press `[` twenty times, which shows tick 1320. Tap 2 pixels below the score, at (541, 290), between it and the buttons.
- *Right answer:* nothing happens, and all 30 columns stay. README.md says that a press "between the panels around the open score" doesn't reach the pond.
- *What it did:* it left the past and began to play from tick 1320. The score fell to 11 columns, and the 38 seconds after that can't be returned to.
- The same happens at 568 by 320 and 844 by 390, and with a mouse at 1000 by 500. On a touch screen, that 4-pixel strip belongs to the pond in all 704 landscape windows that I tried of up to 512 pixels high.

**2. The score says "You dragged a decoy" of rounds in which there was no decoy.**

- *Input:* at 960 by 600, click open water to drop a decoy. Press it at tick 240, and press `C` at 280. Move the mouse 20 pixels, and let go at 620.
- *Right answer:* the round from 240 says only "You took out a decoy", and later rounds have no flag. README.md flags a round in which the viewer "dragged something", and a long drag in "every round that it acts in". Nothing was dragged.
- *What it did:* that round says "You took out a decoy and dragged a decoy". Those from 360, 480 and 600 each have a flag, and say "You dragged a decoy".

### For the owner to decide

I saw each of these. README.md doesn't rule them out, but they could hurt a viewer.

1. **Tapping a caller to read about him can change the night, and earns no flag.** So the score can show two nights that differ, with no cause. At 390 by 664, play to tick 7300, go back to 3600 and play. Tap the caller at (5.3, -36.8) in the pond's units, for six ticks. The round from 6840 then says "15 frog calls, 15 had room (was 16 of 18)", and without the tap the two nights agree. Of the 19 callers there, a tap on four changed the counts within two minutes. On a phone, a tap is the only way to read about a frog.
2. **In the past, a click that was meant for something else abandons the later rounds for good.** A click on the "In the past" sign does it, and so does the second half of a double click on "Close the score". Both go through to the pond.
3. **When frames stall, a hold takes the decoy out.** A press is timed in ticks, and a frame counts for at most 15. I held a decoy through one frame that took a second, and letting go removed it.
4. **`[` does nothing if it's typed with Alt, or Ctrl and Alt,** as it is on some keyboards, such as German ones. These were simulated key events, so try a real keyboard first.

## 2027-01-09, a second review, of 8fbc27a

The code hasn't changed since the review above, so its two bugs are still there. This one looked elsewhere.

### What I tried

All of the page's checks were of the built page in Chromium, with simulated touches.

- **Going back after random gestures.** In 898 looks at the past, the figures and the dial were as that round began. So was every pixel of the pond, in the 90 that I drew.
- **The page's surroundings:** opening the score during a press, broad fingers, double taps, pinches, Caps Lock, the sound's switch, larger type, high contrast, and windows smaller than README.md promises.
- **A long visit.** Memory stayed level through an hour of the pond's time with the score open and five decoys. Then I took the GPU away while in the past, and the same picture came back.
- **What README.md says of the frogs,** in six ponds for ten minutes at each number of neighbors. The teams came out as it says, the chorus lasted, and no frog got stuck or stranded. `D` took the best singer's moment, to within a call's length, at all 342 ticks that I tried.

### Bug

**3. If the score opens or closes during a hold by the mouse, one pixel of movement throws the decoy across the pond and winds nothing.**

- *Input:* at 960 by 600, click (336, 300) to drop a decoy. Press it at tick 240, and press `S` at 280, as you would to see where the teams are. At 290, move the mouse one pixel to the right. Let go at 330.
- *Right answer:* the decoy stays where it is and is wound, as happens without the `S`, or without the pixel. README.md says that a mouse may stray 1.5 of the pond's units, which is at least five pixels here, and that opening the score leaves the night unchanged.
- *What it did:* the decoy shot some 38 units to the bank and kept its old moment. The round says "You dragged a decoy".
- The same happens if `]` opens the score, and at 1920 by 950 if `S` closes it. A held pad is dragged too, with its caller: try the one at (135, 369).

### For the owner to decide

I saw each of these, and they're numbered on from those above.

5. **The last abandoned round is compared as if it had been whole, so the same night looks changed.** Play to tick 4830, press `[` eight times, and play on to 5100, touching nothing. The round from 4800 says "19 frog calls, 12 had room (was 4 of 8)". Left alone, that round has 12 of 19 too. Only a quarter of it had been played, and neither the caption nor the faint line says so. It can happen whenever the viewer goes back in the middle of a round.
6. **One press of "Go to another pond" throws away the night and its score, with no way back.** On a phone, that button touches Play. And once it has been clicked it keeps the focus, so the space bar presses it again, even with the mouse pointing at the pond.
7. **A pinch on the pond in the past abandons the later rounds,** as the clicks in 2 do. The pond is small beside a phone's score, so a viewer may well try to zoom. At 390 by 664 it didn't zoom, and 30 columns fell to 11.
8. **The column of figures can run under the caption and the score.** At 320 by 454, which is lower than README.md promises but about what a 320 by 568 phone has inside its browser's bars, three of the six can't be read. With the browser's type set to 20 pixels, the caption covers "Fooled" at 360 by 640.
