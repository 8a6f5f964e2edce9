# Room in the Chorus

This is a pond at night, which runs in your browser. It shows how frogs take turns without a leader, and lets you get in their way. Each male listens to his loudest neighbors, and aims his call for the longest gap between theirs. A call is a ripple whose color is its moment in a two-second round, so you can watch a jumble of colors sort itself into a few teams. Females swim toward the calls that they can make out. A male who has run out of energy waits beside a good singer, eats fireflies, and now and then wins a female by stealth.

To run it, you need Stet and a browser that has WebGPU. Run this in the project's folder, and open http://127.0.0.1:8080.

```sh
stet run
```

## A first visit

Every visit begins with the same pond, so you'll see these very numbers.

1. **Watch teams form.** Touch nothing for about a minute, and then press `P` to pause, since only the last two minutes are kept. The dial at the bottom left has a dot for each caller, and the dots have gathered into teams.
2. **Go back.** Press `S` to open the score, which has a column for each round. Click the leftmost column, and press `]` eleven times. The pond is as it was then, and the dial counts 3 teams. The score says "24 frog calls, 15 had room", which means that no call nearby overlapped those 15.
3. **Disrupt them.** Press `D` five times. Each drops a clockwork decoy, which steals a good singer's moment and never gives way. Press `P` to play on from there for ten seconds, and again to pause.
4. **Compare.** A flag marks the round in which you acted. Point at the column just after it, and the score says "23 frog calls, 9 had room (was 15 of 23)". The faint line shows the night that you abandoned.

There's more to try, by mouse, finger or keys, and `?` lists the keys.

- Tap open water to drop a decoy. You can drag it, tap it to take it out, or hold it to wind it to a new moment.
- Drag a pad, or hold the water to stir an eddy that gathers the pads. Crowded frogs change teams, or hop away.
- Point at a frog, or tap it, to read what it's doing. A caller shows whom he tracks, and the gap that he aims for.
- Choose how many neighbors each frog tracks. One usually makes two teams, two make three, and four make about four.
- Turn on the sound. Each part of the round has its own note, so teammates mostly sing in unison.
- Move a marker with the arrow keys, and use the space bar to tap, drag or hold there.

## What's proved, and what's only tested

`stet prove` proves the claims. `stet test` runs the tests, which takes over ten minutes, since some draw on a GPU in software.

The brief's four rules are proved: a frog aims for the longest gap, a female follows no drowned call, each pad holds one caller, and every call costs one unit. So are the main rules of the score, going back and winding. [The rules](#the-rules) give each subject's proved points, which hold for every input, and say where those proofs stop. Three limits apply to them all:

- A point that says "always" is proved of the whole pond, after any ticks and gestures. Each of the others is proved of the function that does that job, and it's only tested that the pond and the page use that function when they should.
- The proofs take each call's place and strength as given. It's only tested that a call comes from its caller's place, is as strong as his voice, and fades by the right formula.
- A proof says nothing about code that panics.

Four things are only checked as it runs, and would panic: that a male whom a female releases was clasping her, that a female on a visit has a bearing, that a pond's first picture begins a round, and that a press by mouse or finger knows where it landed.

Everything else is at most tested.

- **A referee** watches whole ponds under random gestures and repeated winding. He keeps his own record of the calls, and checks each aim, call, bearing, hop, seat and clutch. The same tests check each reserve at every tick.
- **A slow model** plays the night again from a diary of random gestures and goings back, and has to agree with the pond and its score. Other tests compare each night that has no flag with one left alone, and check each "was" in nights that are played twice.
- **The frogs' lives** are tested: forming teams, giving way, hopping, waiting, eating, pairing and hatching. The chorus lasts through ten minutes left alone, and five of heaped pads and decoys.
- **The page** is tested in Chromium. The tests make each gesture by mouse, finger and keys, read back the picture and the words, measure the layout in 54 windows, and press between the panels in 11.

Nobody has listened to the sound, though its pitches are tested. The pond has only been drawn on a software GPU, so its frame rate on a real one is unmeasured, and only touched on simulated phones.

## The rules

The pond moves in ticks, 60 to a second, and a round is 120 of them. Only the points under *Proved* are proved.

### A frog aims for the longest gap among the neighbors that he tracks

*Proved:*

- He tracks the loudest voices that he hears, frog or decoy, and never himself. A call that's nearer and stronger than another is never the quieter.
- No gap between their calls is longer than the one that he picks, and his aim is in its middle third, give or take a tick. If there's a moment when he could call without overlapping one of them, he aims for such a moment.
- As he lands on a pad, his first call is set for that aim. Just before every call, he listens again from where he sits, and reaches his aim or gets at least seven ticks nearer. Only the calls that open the night are at random.
- The latest call of each decoy in the pond, and of each caller who has called since landing, is always there to be heard. No voice counts twice, and no call counts once it's more than 2.2 seconds old.

*Where it stops:* it's proved that a caller changes his own timing in no other way, but only tested that no other creature or gesture changes it.

*Also:*

- Sound arrives at once, and the ripples only show it. A neighbor who has left or fallen silent is tracked until those 2.2 seconds are up.
- A frog can only move a call by a fifth of a second, so he may need a few rounds to reach a gap.
- Within the middle third, he falls in with the distant callers. Without that, the pond seldom forms teams.
- The longest gap comes first, and listening isn't always mutual. So in one layout in ten or twenty, a few frogs chase each other and never settle.

### A female never takes a bearing from a call that's drowned out

*Proved:*

- A call gives a bearing just when it's at least twice as loud as each call that overlaps it, taken one by one. So two calls that collide never both give one, and the quieter never does.
- Only listening gives her a new bearing, and only from such a call, as it ends, judged from where she is. Each call counts as a rival until all that overlap it have ended, even if its voice has called again.
- If she listens with no bearing, she gets one when such a call ends, unless it's faint or she has turned its caller down.

*Where it stops:* that she listens at each tick of her search, prefers the louder of two clear calls, and swims by her bearing are only tested. So are how long a call lasts and how faint is too faint, which the claims take from the code.

*Also:* her eggs and tadpoles have the color that their father wore when she chose him.

### Each pad holds one caller

*Proved:*

- No two males ever hold the same pad, and a male who holds none can't call.
- A male always holds a pad while he's calling or on his way to one, and at no other time.
- Females and silent males always keep off a pad where someone is calling, though they may swim under it or leap over it. One who slips off it disturbs no caller.

*Where it stops:* that a caller's body is on the pad that he holds, and on no other caller's, is only tested. So are how a passing male aims his hops, and that he gets there.

*Also:* he aims each hop at open water or a pad where nobody's calling, and swims under the callers' pads where he can't. If he'd end up on one anyway, he slips into the water at once.

### Every call costs one unit of his reserve

*Proved:*

- At each tick, a reserve always falls by one if a call of his begins, rises by a meal for each firefly that he swallows until it's full, and changes in no other way. It's never below zero, and the viewer can't touch it.
- He can call just when he has a pad and a unit, and one unit never pays for two calls.
- Only a silent male catches a firefly, and no catch is swallowed twice.

*Where it stops:* that a meal is twelve units, that the firefly was within reach, and that it's gone afterward are only tested. A male's first reserve is random.

### Pointing and pressing

*Proved:*

- A tap on a frog never drops a decoy, however the frog or the hand moves during the press.
- While a press lasts, the hand neither moves a pad or a decoy nor holds one still, unless it's dragging or stirring. Only dragging gives a pad a new home.
- The hand never holds a decoy that has gone.
- No press outlasts a pause or a look at the past, and letting go afterward changes nothing in the pond.

*Where it stops:* finding what's under a press, timing it, and telling a tap from a hold or a drag are only tested. So are a lost touch, and that the pond shifting makes no drag.

*Also:*

- A press is a tap if it lasts less than 20 ticks, and otherwise a hold. Once it strays it's a drag, even if it comes back, and what it holds comes to the pointer.
- A finger may slip 10 pixels, and until then counts as being where it landed. A mouse, a pen or the marker may stray 1.5 of the pond's units.
- Only the hand's own movement counts. If the score or a new window size shifts the pond, the mouse may stray as many pixels as when the press began.
- A press is on a frog if pointing there would describe that frog as it begins. Dragging and holding work there too, and a tap still takes out a decoy that's under it.
- After a finger's tap on a frog, the caption and a faint ring follow that frog, as do the lines and the dial's gap while he's calling. That lasts until the viewer points at or presses the pond, goes to another, or the frog leaves.
- A press ends a pause. Holding a key runs its command once, and only the arrows repeat.

*Limits:*

- A press is timed in ticks, and a frame counts for at most 15. So if frames stall, a hold can pass for a tap and take a decoy out.
- A press is measured from the window's top left corner. If that corner itself moves on the screen during a press, the next movement can count as a drag.
- A key that's typed with Alt, or with Ctrl and Alt, does nothing. Some keyboards type `[` and `]` that way.

### Decoys and winding

*Proved:*

- A decoy always calls just when its moment comes, held or not.
- Letting go of a decoy that was pressed for 20 ticks or more, and never dragged, winds it to the moment of the next tick. That moves, adds and removes no decoy, and leaves the others as they were.
- Nothing else changes a decoy's moment, though going back shows the one that it had then.

*Where it stops:* that a decoy stays in the pond while it's held is only tested, as are the spring and the captions.

*Also:*

- A decoy is a toy, with no reserve and no pad. It's louder than any frog, and a sixth replaces the oldest.
- While it's held, a spring turns around it in the color that it would take. The caption says to let go, even if a frog is nearer. A hold winds nothing if it's canceled, as by a lost touch, or if its decoy has gone.
- A wound decoy calls however lately it last did. Callers track it by the new call alone, and females judge both, which collide if they overlap.

### The score

*Proved:*

- Each tick adds just the calls that begin then, and they stay until their round drops off. No call is ever there twice, or later than the present.
- Going on from the past takes away just the later calls. Nothing else that the viewer does in that pond adds or takes any.
- There are never more than 60 rounds, counting the one under way, and one that has dropped off never returns.
- A round's two counts are right: the frog calls that began in it, and those that had room, which no call from less than 25 units away overlaps. They're final once the next round is 16 ticks old, and no later call changes them.
- The faint line starts with just those abandoned rounds whose counts were final, as they were then. If there are none, even an earlier faint line goes.

*Where it stops:* that the faint line keeps those counts as the night goes on is only tested, as is that a count stays put when an older round drops off. So is turning the record into marks, lines and captions, and with it when a caption says "was".

*Also:*

- The score starts closed, and the dial or `S` opens it. It records from the first picture on.
- A call is a mark in its color, as far down as its moment, and calls that begin together make one heavier mark. A decoy's are white, and those of a male who's pointed at or followed stand out.
- The solid line is the share of each round's frog calls that had room, including the round under way. It breaks at a round with no frog calls.
- A column that's pointed at or chosen has a caption of its own, apart from a frog's. It gives the night's time since that round began, and says "was" only when both nights' counts are final.

*Limits:* going to another pond, by `N` or its button, throws away the night and its score with no way back. Once that button has been clicked, the space bar presses it again.

### Flags

*Proved:* at each tick that the hand drags or stirs, that round has a flag.

*Where it stops:* the rest of this subject is only tested, as is what each flag says.

*Also:*

- Until the viewer earns a flag, the night is exactly as it would be left alone.
- Dropping, winding or taking out a decoy earns one too, as does changing the neighbors tracked. Winding flags only the round in which it's let go, even if the moment is the same.
- Nothing else earns one: not a key or button that changes nothing, nor the rest of a press whose decoy has gone.

### Going back

*Proved:*

- The whole pond is kept as each round begins, and nothing alters that copy while the round is on the score. Choosing a round shows a pond at its first tick, and playing on starts from exactly what's shown, with any press canceled.
- Choosing a round by its column ends a press, and otherwise changes neither the present nor the score, for as long as that round is shown.
- Tapping a frog there doesn't leave the past. Nor do pointing and waiting, with nothing pressed. A press there on the bank, and on no frog, pad or decoy, changes nothing and holds nothing.

*Where it stops:* that the same actions at the same ticks give the same night again is only tested. So is that the night is unchanged by `[`, `]` and the button that returns to the present, and by opening, closing and pointing at the score.

*Also:*

- Choosing a round pauses the pond, before anything that the viewer did at that tick. The page says that it's the past, even with the score closed.
- From the present, `[` goes to the beginning of the round under way, and `]` only opens the score. Going past the last column returns to the tick that was left, still paused.
- Playing, changing the pond, or pressing its water, a pad or a decoy makes the chosen round the present. Its calls and flags go, with all later ones. A key or button that would change nothing doesn't leave the past.
- A press on a frog leaves the past only once it's no longer a tap, even if a decoy is under it.
- The bank is wherever the shore keeps a tap from dropping a decoy. In the past, a press that begins on the bare bank does nothing however it goes on, and a finger's doesn't even stop following a frog.
- A round that began during a press shows its foam or its spring, but the caption doesn't say to let go.
- A followed female has no ring in the rounds before she came. She's followed again in later ones, unless the night goes on from before she came.

*Limits:* a pinch that lands on the water is a press there, and abandons the later rounds. So is the second half of a double click, as on "Close the score".

### The layout

None of this is proved. It holds in any window from 320 by 568 up, either way round.

- A tall window shows the pond on its side.
- The title, figures, dial, caption and buttons stay on the screen and off each other. On a touch screen, each button is at least 44 pixels each way.
- Where the shorter side is 430 pixels or less, no water lies under the dial, the caption or the buttons. The pond fills the room that they leave, which is at least two thirds of the length that the whole window would give it, and stays put as the caption changes.
- The open score lies over no water and no panel. The pond shrinks to make room, and on the narrowest phones the dial gives way.
- The title and the figures may lie over the water, and a press goes through them. But in an upright window with the score open, the figures keep to the bank on the right, if that's at least 48 pixels wide.
- A press on the dial, between the panels around the open score, or on the sign that this is the past doesn't reach the pond.

*Limits:* in a lower window, or with large type, the caption or the open score can cover some of the figures.

## The code

| In site/src | |
|-|-|
| rules/ | The rules, in whole numbers: timing, hearing, and who holds which pad |
| pond/ | The creatures and the viewer's hand, which move on the CPU. Start with pond.stet, which has the claims about the whole pond. The referee is in referee.tests |
| history/ | The score's record, and the pond as each round began. All that the viewer does goes through timeline.stet. The slow model is in replay.tests |
| draw/ | The shaders. There are no images or meshes. Start with scene.stet |
| page/ and app.stet | The page. stage.stet holds the night, frames.stet runs it, and input.stet reads the mouse, fingers and keys. The rest are their helpers, the panels and the sound |
| *.tests | The page's tests, a subject to a file. They share outing.tests |

The page uses Stet's look, its icons, and its dialog, tooltips and shortcuts. The score is drawn in SVG, since there's no part for charts. It leaves out these parts:

- extra/zoomable, since the whole pond always fits the window and a drag moves a pad.
- extra/gestures, which has no long press.
- Toasts, because the caption says what's under the pointer, and the sign that this is the past has to stay.
- extra/undo, which can't show one step while the rest stay in view.
- widgets/range_slider, which has two thumbs.
- extra/panes, since the viewer doesn't size the score.
- widgets/relative_time, which goes by the real clock and not the night's.
