# Room in the Chorus

A pond at night, drawn in the browser by WebGPU. Each male frog listens to his loudest neighbors and aims his call for the longest gap between theirs. A call is a ripple whose color is its moment in a two-second round, so you can watch a jumble of colors sort itself into a few interlocking teams. Females swim toward the calls that they can make out. A male who has spent his reserve waits beside a good singer, eats fireflies, and now and then wins a female by stealth. Tadpoles keep their father's color.

- **Tap the water** to drop a clockwork decoy, which steals its neighbor's moment and never gives way. Drag it, or tap it to take it out.
- **Drag a pad,** or **hold the water** to stir an eddy that gathers the pads. Crowded frogs change teams, or hop away.
- **Point at a frog** to see whom he tracks, and on the dial, the gap that he aims for.
- **Choose how many neighbors** each frog tracks. One usually makes two teams, two make three, and four make about four.
- **Turn on the sound,** in which each team has its own note. `?` lists the keys.

```sh
stet run      # serves it at http://127.0.0.1:8080, to a browser that has WebGPU
stet prove    # proves the claims
stet test     # runs the tests, which take a few minutes, since some draw on a GPU in software
```

## The rules, and what's proved

These are proved for every input, of the functions in site/src/rules and of a female's listening in site/src/pond/ear.stet. A proof says nothing about a call that panics.

1. **A frog aims for the longest gap among the neighbors that he tracks.** Those that he tracks are the loudest where he sits, and never include himself. No gap between their calls is longer than the one that he picks, and his aim is in its middle third, give or take a sixtieth of a second. If there's any moment when he could call without overlapping one of them, he aims for such a moment.
2. **A female never takes a bearing from a call that's drowned out.** A call gives a bearing just when it's at least twice as loud, where she is, as each call that overlaps it. So two calls that collide never both give one, and the quieter never does. Listening only gives her a new bearing from such a call, as it ends.
3. **Each pad holds one caller.** No two males ever hold the same pad, and a male who holds none can't call.
4. **Every call costs one unit of his reserve.** A male's reserve is always what he has eaten less the calls that he has made, and is never below zero. He can call just when he has a pad and a unit, and there's no other way to make a male's call.

## What's only tested

- **That the pond feeds those rules the right things.** That covers the formula for loudness, the list of calls in the air, a caller moving toward his aim before each call, and a female swimming by her bearing. One test keeps its own record of every call, and checks each bearing against it. Another makes random gestures, and checks on each tick that a caller sits on his own pad and has paid.
- **That teams form.** In about one layout in twelve, a few frogs chase each other around and never settle, since listening isn't always mutual. And in a whole pond someone is always arriving or leaving.
- **The frogs' lives:** giving way to a decoy, hopping from a crowd, waiting beside a singer, eating, pairing and hatching. The chorus lasts through ten minutes left alone, and through five of heaped pads and decoys.
- **The picture and the page.** site/src/app.tests opens it on a GPU, looks for each kind of thing in the picture, and reads the figures, the dial and a caption.

The tests check the notes' pitches and that the page runs with its sound on, but nobody has listened to it. It has only been drawn on Chromium's software GPU, so its frame rate on a real one is unmeasured.

## Where the brief was silent

- Within the middle third of his gap, a frog falls in with the distant callers. Without that, neighbors still take turns, but the pond seldom forms teams.
- Sound arrives at once, and the ripples only show it. A female judges a call from where she is when it ends.
- A decoy is a toy, so it has no reserve and holds no pad. It's louder than any frog, and a sixth replaces the oldest.
- A male holds a pad from the moment that he sets off for it. He may touch down on someone else's as he passes, but he can't call there.
- Every visit begins with the same pond, and `N` goes to another. A tall window shows it on its side.

## The code

| In site/src | |
|-|-|
| rules/ | The proved rules, in whole numbers: timing, hearing, and who holds which pad |
| pond/ | The creatures, which move 60 times a second on the CPU. Start with pond.stet |
| draw/ | The shaders. There are no images or meshes. Start with scene.stet |
| page/ and app.stet | The pointer, the dial, the controls and the sound |

The page uses Stet's look, its icons, and its dialog, tooltips and shortcuts. It leaves out extra/zoomable, since the whole pond always fits the window and a drag moves a pad, and extra/gestures, which has no long press. It has no toasts, because the caption says what's under the pointer and nothing else needs announcing.
