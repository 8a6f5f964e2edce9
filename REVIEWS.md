# Reviews

## 2027-01-09, of d52650c

### What I tried

- **The built page in Chromium,** by mouse, finger and keys: the help, a second finger or a second button during a hold, letting go over a panel, going back and returning, and 4,000 random inputs. Nothing panicked, and no press stuck.
- **The layout** in over 2,000 windows from 320 by 568 up, with a mouse and a touch screen, the score open and closed, in the present and the past. No panel overlapped another, or lay over water where README.md rules that out.
- **The pond's rules,** with the project's referee watching twelve ponds under some nine minutes each of rammed pads, eddies and wound decoys. None was broken. Four more ponds ran for an hour alone without a panic.

### Bugs, worst first

**1. In a low, wide window, a press between the score and the buttons throws away the rest of the night.**

- *Input:* open the page at 664 by 390 on a touch screen. At tick 3600, press `[` twenty times, which shows tick 1320. Tap 2 pixels below the score, at (541, 290), between it and the buttons.
- *Right answer:* nothing happens, and all 30 columns stay. README.md says that a press "between the panels around the open score" doesn't reach the pond.
- *What it did:* it left the past and began to play from tick 1320. The score fell to 11 columns, and the 38 seconds after that can't be returned to.
- The same happens at 568 by 320 and 844 by 390, and with a mouse at 1000 by 500. On a touch screen, that 4-pixel strip belongs to the pond in all 704 landscape windows that I tried of up to 512 pixels high.

**2. The score says "You dragged a decoy" of rounds in which there was no decoy.**

- *Input:* at 960 by 600, click open water to drop a decoy. Press it at tick 240, and press `C` at 280. Move the mouse 20 pixels, and let go at 620.
- *Right answer:* the round from 240 says only "You took out a decoy", and later rounds have no flag. README.md flags a round in which the viewer "dragged something", and a long drag in "every round that it acts in". Nothing was dragged.
- *What it did:* that round says "You took out a decoy and dragged a decoy". Those from 360, 480 and 600 each have a flag, and say "You dragged a decoy".

### For the owner to decide

I saw each of these. README.md doesn't rule them out, but they could hurt a viewer.

1. **Tapping a caller to read about him can change the night, and earns no flag.** So the score can show two nights that differ, with no cause. At 390 by 664, play to tick 7300, go back to 3600 and play. Tap the caller at (5.3, -36.8) in the pond's units, for six ticks. The round from 6840 then says "15 frog calls, 15 had room (was 16 of 18)", and without the tap the two nights agree. Of the 19 callers there, a tap on four changed the counts within two minutes. On a phone, a tap is the only way to read about a frog.
2. **In the past, a click that was meant for something else abandons the later rounds for good.** A click on the "In the past" sign does it, and so does the second half of a double click on "Close the score". Both go through to the pond.
3. **When frames stall, a hold takes the decoy out.** A press is timed in ticks, and a frame counts for at most 15. I held a decoy through one frame that took a second, and letting go removed it.
4. **`[` does nothing if it's typed with Alt, or Ctrl and Alt,** as it is on some keyboards, such as German ones. These were simulated key events, so try a real keyboard first.
