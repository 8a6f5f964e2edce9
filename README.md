# Room in the Chorus

A pond at night, drawn in the browser by WebGPU. Each male frog listens to his loudest neighbors and aims his call for the longest gap between theirs. A call is a ripple whose color is its moment in a two-second round, so you can watch a jumble of colors sort itself into a few interlocking teams. Females swim toward the calls that they can make out. A male who has spent his reserve waits beside a good singer, eats fireflies, and now and then wins a female by stealth. Tadpoles keep their father's color.

- **Tap open water** to drop a clockwork decoy, which steals its neighbor's moment and never gives way. Drag it, or tap it to take it out.
- **Hold a decoy** to wind it. It calls as you let go, and that's its moment from then on.
- **Drag a pad,** or **hold the water** to stir an eddy that gathers the pads. Crowded frogs change teams, or hop away.
- **Point at a frog, or tap it,** to read what it's doing. A caller shows whom he tracks, and on the dial, the gap that he aims for.
- **Choose how many neighbors** each frog tracks. One usually makes two teams, two make three, and four make about four.
- **Press the dial, or `S`,** for a score of the last two minutes. Press a column, or `[` and `]`, to go back to a round. Try something else from there, and compare the two nights.
- **Or use the keys.** The arrows point with a marker, and the space bar taps, drags or holds there.
- **Turn on the sound,** in which each part of the round has its own note, so teammates mostly sing in unison. `?` lists the keys.

```sh
stet run      # serves it at http://127.0.0.1:8080, to a browser that has WebGPU
stet prove    # proves the claims
stet test     # runs the tests, which take a few minutes, since some draw on a GPU in software
```

## The rules, and what's proved

The pond moves in ticks, 60 to a second, and a round is 120 of them. The points under each rule are proved for every input, and *Where it stops* says what's only tested. Three limits apply to them all:

- A point that says "always" is proved of the whole pond, after any ticks and gestures. Each of the others is proved of the function that does that job, and it's only tested that the pond and the page use that function when they should.
- The proofs take each call's place and strength as given. That a call comes from where its caller is, and is as strong as his voice, is only tested.
- A proof says nothing about code that panics.

1. **A frog aims for the longest gap among the neighbors that he tracks.**
   - Those that he tracks are the loudest voices that he hears, frog or decoy, and never include himself. A call that's nearer and stronger than another is never the quieter.
   - No gap between their calls is longer than the one that he picks, and his aim is in its middle third, give or take a tick. If there's any moment when he could call without overlapping one of them, he aims for such a moment.
   - As he lands on a pad, his first call is set for that aim. Just before every call, he listens again from where he sits, and reaches his aim or gets at least seven ticks nearer. The exception is the calls that open the night, which are at random.
   - The latest call of each decoy in the pond, and of each caller who has called since landing, is always there to be heard. No voice counts twice, and no call counts once it's more than 2.2 seconds old.
   - *Where it stops:* it's proved that a caller changes his own timing in no other way, but only tested that no other creature or gesture changes it.
2. **A female never takes a bearing from a call that's drowned out.**
   - A call gives a bearing just when it's at least twice as loud as each call that overlaps it. So two calls that collide never both give one, and the quieter never does.
   - Only listening gives her a new bearing, and only from such a call, as it ends, judged from where she is. Each call counts as a rival until all that overlap it have ended, even if its voice has called again.
   - If she listens with no bearing, she gets one when such a call ends, unless it's faint or she has turned its caller down.
   - *Where it stops:* that she listens at each tick of her search, prefers the louder of two clear calls, and swims by her bearing are only tested. So are how long a call lasts and how faint is too faint, which the claims take from the code.
3. **Each pad holds one caller.**
   - No two males ever hold the same pad, and a male who holds none can't call.
   - A male always holds a pad while he's calling or on his way to one, and at no other time.
   - Females and silent males always keep off a pad where someone is calling, though they may swim under it or leap over it. One who slips off it disturbs no caller.
   - *Where it stops:* that a caller's body is on the pad that he holds, and on no other caller's, is only tested. So are how a passing male aims his hops, and that he gets there.
4. **Every call costs one unit of his reserve.**
   - At each tick, a reserve always falls by one if a call of his begins, rises by a meal for each firefly that he swallows until it's full, and changes in no other way. It's never below zero, and the viewer can't touch it.
   - He can call just when he has a pad and a unit, and one unit never pays for two calls.
   - Only a silent male catches a firefly, and no catch is swallowed twice.
   - *Where it stops:* that a meal is twelve units, that the firefly was within reach, and that it's gone afterward are only tested. A male's first reserve is random.
5. **A round that you go back to is exactly as it was.**
   - The whole pond is kept as each round begins, and nothing alters that copy while the round is on the score. Choosing a round shows a pond whose clock is at its first tick, and playing on starts from exactly what's shown, with any press let go.
   - *Where it stops:* that the same actions at the same ticks then give the same night is only tested.
6. **The score has each call of its rounds once, and none from an abandoned night.**
   - Each tick adds just the calls that begin then, and they stay until their round drops off. No call is ever there twice, or later than the present.
   - Going on from the past takes away just the later calls. Nothing else that the viewer does in that pond adds or takes any.
   - There are never more than 60 rounds, and one that has dropped off never returns.
   - A round's two counts are right: its frog calls, and those that had room, which no call from less than 25 units away overlaps. The faint line starts with just those abandoned rounds whose counts were final, as they were then. No call that comes later changes a final count.
   - *Where it stops:* that the faint line keeps those counts as the night goes on is only tested, as is that a count stays put when an older round drops off. So is turning the record into marks, lines and captions, and with it when a caption says "was".
7. **Only looking, at the score or the past, never changes the night.**
   - Choosing a round by its column changes neither the present nor the score, except that it ends a press, as any pause does. Both stay as they are for as long as that round is shown.
   - Tapping a frog there doesn't leave the past. Nor do pointing and waiting, with nothing pressed. A press there on the bank, and on no frog, pad or decoy, changes nothing and holds nothing.
   - *Where it stops:* telling a tap from a drag or a hold, which do leave the past, is only tested. So is that the night is unchanged by `[`, `]` and the button that returns to the present, and by opening, closing and pointing at the score. So are finding what's under a press, and that one on the sign or between the panels does nothing.
8. **Nothing but winding changes a decoy's moment, and winding never takes one out or drops one.**
   - A decoy always calls just when its moment comes, held or not. Nothing but letting go changes that moment. Going back shows the moment that it had then.
   - Letting go of a decoy that was pressed for 20 ticks or more, and never dragged, gives it the moment of the next tick. It moves, adds and removes no decoy, and leaves the others as they were. Letting go of any other press changes no decoy's moment.
   - No press outlasts a pause or a look at the past, and letting go afterward changes nothing in the pond.
   - *Where it stops:* that a decoy stays in the pond while it's held is only tested. So are finding which decoy is pressed, timing the press, telling a hold from a drag, a lost touch, the flag, the spring and the captions.
9. **Until the viewer earns a flag, the night is as it would be left alone, and a flag tells only of what the viewer did.**
   - While a press lasts, the hand neither moves a pad or a decoy nor holds one still, unless it's dragging or stirring. At each tick that it does either, that round has a flag.
   - The hand never holds a decoy that has gone.
   - *Where it stops:* that the whole night is then the same is only tested. So are the flags for anything but a drag or an eddy, what each flag says, that there's none without a deed, and that the pond shifting under the pointer makes no drag.

It's also proved that the viewer's hand gives a pad a new home only by dragging it, and that **a tap on a frog never drops a decoy,** however the frog or the hand moves during the press. Finding which frog is there is only tested.

Three things are only checked as it runs, and would panic: that a male whom a female lets go was clasping her, that a female on a visit has a bearing, and that a pond's first picture is at the beginning of a round.

## What's only tested

- **Where each proof stops,** as above, and the exact formula for loudness. A referee, in site/src/pond/referee.tests, watches whole ponds under random gestures, and while decoys are wound again and again. He keeps his own record of the calls, and checks each aim, call and bearing against it. He also checks each hop, where each frog sits, and the color of each clutch. The same tests check on each tick that a caller sits on his own pad, and that each reserve is exactly right.
- **Going back, against a slow model.** site/src/history/replay.tests makes random gestures and goings back, and compares the pond and its score with a night that's played again from a diary of what was done.
- **Comparing two nights.** site/src/history/timeline.tests makes random presses, and compares each night that has no flag with one that was left alone. site/src/page/chart.tests plays random nights twice, and checks each "was" at each tick.
- **That teams form.** In one layout in ten or twenty, a few frogs chase each other around and never settle, since listening isn't always mutual. And in a whole pond someone is always arriving or leaving.
- **The frogs' lives:** giving way to a decoy, hopping from a crowd, waiting beside a singer, eating, pairing and hatching. The chorus lasts through ten minutes left alone, and through five of heaped pads and decoys.
- **The picture and the page.** site/src/app.tests opens it on a GPU, looks for each kind of thing in the picture, and reads the figures, the dial and a caption. site/src/keyboard.tests makes each gesture by the keys, and site/src/tapping.tests follows tapped frogs and slipping fingers. site/src/scoring.tests reads the score back, site/src/going_back.tests goes back by it, and site/src/winding.tests winds a decoy by mouse, finger and space bar, and as the pond shifts. site/src/layout.tests measures the panels and the pond in 52 windows, with the score closed and open, with a mouse and on a touch screen, and presses between the panels and on the sign in 11.

The tests check the notes' pitches and that the page runs with its sound on, but nobody has listened to it. It has only been drawn on Chromium's software GPU, so its frame rate on a real one is unmeasured, and it has only been touched on Chromium's simulated phones.

## The score, and going back

- The dial is the score's button, so a press on it doesn't reach the pond. Nor does one between the panels around the open score, or on the sign that this is the past.
- In the past, a press that begins on the bank, and on no frog, pad or decoy, does nothing, however it goes on. The bank is wherever the shore keeps a tap from dropping a decoy.
- The score has the last 60 rounds, counting the one under way. It starts closed, records from the first picture on, and starts over in another pond. A round that has dropped off is gone for good.
- A round is a column, and a call is a mark in its color, as far down as its moment. Calls that begin at the same tick make one heavier mark. A decoy's are white, and those of a male who's pointed at or followed stand out.
- The line is the share of a round's frog calls that had room, and breaks at a round with none. A call has room unless another, made less than 25 units away, overlaps it. It counts in the round where it began, and has room until such a call comes.
- A flag marks each round in which the viewer dropped, wound or took out a decoy, dragged something, stirred an eddy or changed the neighbors tracked. A long drag or eddy flags every round that it acts in. A flag tells only of what the viewer did, so once a held decoy has gone, however it went, the rest of that press earns none.
- Pointing at a column or choosing it gives the score's own caption, so a frog's can show beside it. "How long ago" is in the night's time, from the round's beginning to the present.
- Choosing a round pauses the pond, which ends a press as any pause does. It shows the round's first tick, before anything that the viewer did at that tick. The page says that it's the past, even with the score closed.
- From the present, `[` goes to the beginning of the round under way, and `]` only opens the score. Going past the last column returns to the tick that was left, still paused.
- Playing, changing the pond, or pressing its water, a pad or a decoy makes the chosen round the present. Its calls and flags go, with all later ones, and a drag or eddy that was under way is let go. The line of those rounds stays faintly, until another night is abandoned.
- Only final counts are compared, and a round's are final from the 16th tick after the next round begins. An abandoned round that hadn't got that far has no "was", and no point on the faint line. If that leaves no round, there's no faint line. Nor does a caption say "was" until the new night's counts for that round are final.
- In the past, a tap on a frog only looks, even if a decoy is under it too. A press on a frog leaves the past once it has moved too far or lasted too long for a tap. A key or button that would change nothing, such as `C` with no decoys, neither leaves the past nor earns a flag.
- A followed female has no ring in the rounds before she came. She's followed again in later ones, unless the night goes on from before she came.
- The open score lies over no water and no panel, in any window from 320 by 568 up. The pond shrinks to make room, and on the narrowest phones the dial gives way.
- In an upright window with the score open, the figures keep off the water. They stand in a column on the bank to its right, if that's at least 48 pixels wide. A very wide bank has room for them as they are, and on a narrower one they stay where they were.
- Until the viewer does something that earns a flag, the night is exactly as it would be left alone. A press neither moves a pad or a decoy nor holds it still, until it becomes a drag.
- A finger may slip 10 pixels and still tap, and until it goes farther it counts as being where it landed. A mouse or the marker may stray 1.5 of the pond's units.
- Only the hand's own movement makes a drag, and never the pond shifting under it, as when the score opens or closes or the window changes size. The mouse may stray as many pixels as it could when the press began. Once it does drag, what it holds comes to the pointer.

## Winding a decoy

- A hold is a press on a decoy that lasts 20 ticks or more, which is a third of a second, and never strays as far as a drag. One that has strayed is a drag, even if it comes back. It works by mouse, finger or space bar.
- The decoy goes on calling while it's held. A spring turns around it, in the color that it would take, and the caption says to let go, even if a frog is nearer to the pointer.
- It calls at the tick after it's let go, and every two seconds from then on. Nothing else changes a decoy's moment, and winding never takes one out or drops one.
- It does so however lately it has called. Callers then track it by the new call alone, and females judge both. If the two overlap, they collide as any two calls do.
- A hold that ends by a pause, by going back or by a lost touch winds nothing. Nor does one whose decoy has gone, by `C` or to make way for a sixth.
- Only the round in which it's let go gets a flag, and does even if the moment is the one that it had.
- A round that began during a hold shows the spring, as one shows an eddy's foam. But its caption doesn't say to let go, and playing on from there winds nothing.

## Limits

- In the past, a pinch that lands on the water is a press there, and abandons the later rounds. So is the second half of a double click, as on "Close the score".
- Going to another pond throws away the night and its score at one press, with no way back. Once that button has been clicked, the space bar presses it again.
- A press is timed in ticks, and a frame counts for at most 15. So if frames stall, a hold can pass for a tap and take the decoy out.
- A key that's typed with Alt, or with Ctrl and Alt, does nothing. Some keyboards type `[` and `]` that way.
- In a window that's lower than promised below, or with large type, the caption or the open score can cover some of the figures.
- A press is measured from the window's top left corner. If that corner itself moves on the screen during a press, the next movement can count as a drag.

## Where the brief was silent

- Within the middle third of his gap, a frog falls in with the distant callers. Without that, neighbors still take turns, but the pond seldom forms teams.
- A frog can only move a call by a fifth of a second, so he may need a few rounds to reach a gap that has moved.
- A neighbor who has left or fallen silent is tracked until his next call is overdue, at 2.2 seconds.
- The longest gap comes first, so some ponds never settle into teams.
- A female compares a call with each rival alone, and not with their sum. She judges it from where she is as it ends.
- Sound arrives at once, and the ripples only show it.
- A decoy is a toy, so it has no reserve and holds no pad. It's louder than any frog, and a sixth replaces the oldest.
- A male holds a pad from the moment that he sets off for it.
- On his way, he aims each hop at open water or at a pad where nobody's calling, and swims under the callers' pads where he can't. If he'd end up on one anyway, because it moved or its holder arrived, he slips into the water at once.
- Eggs have the color that their father wore when he was chosen.
- A press is on a frog if pointing there would describe that frog as the press begins. A tap on a decoy takes it out even then, and dragging and holding work wherever they begin.
- After a finger's tap on a frog, the caption and a faint ring stay with that frog, and so do the lines and the dial's gap while he's calling. That lasts until the viewer next points at or presses the pond, goes to another pond, or the frog leaves. A pen counts as a mouse.
- A press ends a pause, and a pause ends a press. Holding a key runs its command once, and only the arrows repeat.
- Every visit begins with the same pond, and `N` goes to another. A tall window shows it on its side.
- The title, figures, dial, caption and buttons stay on the screen and off each other in any window from 320 by 568 up, either way round. On a touch screen, each button is at least 44 pixels each way.
- Where such a window's shorter side is 430 pixels or less, no water lies under the dial, the caption or the buttons. The pond fills the room that they leave, which is at least two thirds of the length that the whole window would give it, and it stays put as the caption changes. The title and the figures may lie over the water, except as said of the open score above, and a finger goes through them.

## The code

| In site/src | |
|-|-|
| rules/ | The rules, in whole numbers: timing, hearing, and who holds which pad |
| pond/ | The creatures, which move 60 times a second on the CPU. Start with pond.stet, which has the claims about the whole pond |
| history/ | The score's record, and the pond as each round began. All that the viewer does goes through timeline.stet |
| draw/ | The shaders. There are no images or meshes. Start with scene.stet |
| page/ and app.stet | The pointer and the keys, the dial, the score's chart, the controls and the sound |

The page uses Stet's look, its icons, and its dialog, tooltips and shortcuts. It leaves out extra/zoomable, since the whole pond always fits the window and a drag moves a pad, and extra/gestures, which has no long press. It has no toasts, because the caption says what's under the pointer, and the sign that this is the past has to stay. The score is drawn in SVG, since there's no part for charts. It leaves out extra/undo, which can't show one step while the rest stay in view, widgets/range_slider, which has two thumbs, extra/panes, since the viewer doesn't size the score, and widgets/relative_time, which goes by the real clock and not the night's.
