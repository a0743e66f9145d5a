# Dance of the Trackway

A game in a web page, drawn in HTML and SVG. A slab of stone holds a tangle of footprints. Steer a dinosaur's skeleton so that its feet fall into them, and it comes back to life and performs the dance that made them.

It's written in Stet, whose pages are experimental, and has only been tried in Chromium.

    stet run --watch    # serves the page, and prints its address
    stet test
    stet prove

## Playing

You choose a pace and a turn for each step, and a dotted outline shows where the foot will land. Left feet are amber, and right feet are teal.

| | Aim | Step |
|-|-|-|
| Mouse | Point ahead of the animal. Farther is faster | Click, or hold to keep walking |
| Touch | Drag | Lift your finger |
| Keys | The arrows | Space, or hold it. Z steps back, and R starts over |
| Panel | The two sliders | The Step button |

- Prints can be lit in any order. The performance is the dance that made the slab.
- A step is settled once it begins, and you can aim the next while the foot is in the air.
- Matching a slab earns one star, leaving no stray step two, and never stopping as well three. The browser keeps your best on each of the collection's eight slabs, but not a walk that's half done.
- **Slabs** also digs up new dances. **Make your own** gives you wet mud to dance in, for 4 to 40 steps, and turns it into a slab that you can send as a link.
- During a walk, Space steps even if a button has the focus. Enter presses the button.

## The rules

A foot *fits* a print if it's the same foot, within 22 cm and 30°. A print that's lit can't be claimed again.

These are **proved**, for every slab and every walk:

- A foot fits a print just when the sentence above says so (matching.stet).
- Every slab is a recorded run of the walking model: each print is the model's footfall for its move, and each step begins where the last one ended (run.stet).
- Every slab can be matched. Making its recorded moves lights every print, with no stray step (`retrace` in attempt.stet).
- A left foot never claims a right print, nor a right foot a left one (attempt.stet).
- Each footfall claims at most one print, and only one that it fits. No print is claimed twice.
- If a footfall fits any dark prints, it claims the nearest of them. The one-line formula that ranks their distances is shared by the claim and the code, and is only tested.

These are **only tested**:

- The walking model's geometry: strides are longer at speed, the outer foot crosses over in turns of more than 50°, and feet stay on the stone.
- The steps that land are the ones that were asked for, and land where the outline was.
- Steering, the advice, the tally, the stars, links, the dances that are dug up, and what the page draws.

The sound's pitches are tested, and so is playing with it on, but nobody has listened to it.

## The code

It's all in site/src.

| | Files |
|-|-|
| The rules | gait, run, matching, attempt, rehearsal, steering, coach, geometry |
| Slabs | collection, quarry, link, venue |
| The animal's motion | posture, performance |
| State and input | game, progress, keyboard, framing, sound |
| Views | app, stage, stone, prints, dinosaur, controls, recital, gallery, studio, help, drawing |

The page uses Stet's look, icons, dialog, shortcuts, toasts and tooltips. Space is handled by hand, since widgets/shortcuts doesn't hear a key being let go. It leaves out extra/zoomable, because dragging and the arrow keys already steer.
