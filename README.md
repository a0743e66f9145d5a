# Dance of the Trackway

This is a puzzle game that you play in a web page. A slab of stone holds a tangle of fossil footprints, with no sign of their order. You steer a dinosaur's skeleton so that its feet fall into them. Once every print is lit, the animal comes back to life and performs the dance that made them.

## Starting the game

You need Stet, the language that the game is written in, and node 22.15 or later. Run this in the project's folder, and open the address that it prints:

    stet run

Stet's pages are experimental, and the game has only been tried in Chromium.

## Matching your first slab

The page opens on The Morning Stroll, which has eight prints. For each step you choose a pace and a turn, and a dotted outline shows where the foot will land. Left feet are amber and right feet are teal, so steer the outline onto a print of its own color. When the advice says "That fits", take the step.

Press these keys, and let each foot land before you go on to the next row.

| Step | Keys | The pace and the turn |
|-|-|-|
| 1 | Up, Space | 80 cm, straight |
| 2 | Space | 80 cm, straight |
| 3 | Right, Space | 80 cm, 15° right |
| 4 | Right, Space | 80 cm, 30° right |
| 5 | Left, Space | 80 cm, 15° right |
| 6 | Left, Left, Left, Space | 80 cm, 30° left |
| 7 | Space | 80 cm, 30° left |
| 8 | Right, Space | 80 cm, 15° left |

Each step lights a print. After the last, the page says "Dance recovered", you earn two stars, and **Next slab** takes you on. If you go wrong, Z steps back, R starts over, and H asks for a hint.

## What you can rely on

It's **proved** that every slab can be matched, that a left foot never claims a right print, and that each footfall claims at most one print, the nearest that fits. It's also proved that following the hints finishes any walk, that the stars follow their rule, that a link gives back its slab, and that a mirror image is an exact flip.

The proofs stop at the page and at the geometry of a stride. So it's **only tested** that a key, a click or a touch asks for the right thing, that the answer is drawn, and that it's saved and loaded. The full lists come after the rules.

## The rules and their limits

### Walking

- A step is settled once it begins, and you can aim the next while the foot is in the air. Only one step can wait behind that one, so a third is dropped with no sign, even while the advice says "That fits".
- The edge refuses no step. The hips slide along a margin 120 cm inside it, so an animal that faces it treads in place.
- **Step back** calls off all the steps that haven't landed, even two. If there are none, it takes back the last one that has. On stone, holding Z goes on stepping back, and **Start over** acts at once.
- Leaving a slab, in any way, ends held walking and calls off the steps that haven't landed.

### Prints and piles

- A foot *fits* a print if it's the same foot, within 22 cm and 30°. Prints can be lit in any order, and a lit one can't be claimed again. A step that lights none is a *stray*.
- A print has a dull shade of its color until it's lit.
- Two dark prints are in one *pile* if their middles are 10 cm apart or less, whatever their feet and angles, or if a chain of such pairs joins them. In the mud, every print that has landed counts.
- Each pile shows how many dark prints it holds, as "×15", upright and above the animal. A number that would lie on another stands beside its pile, with a line to it. A lone print has no number, and thumbnails and the performance have none.

### Stars and the performance

- Matching a slab earns one star, leaving no stray two, and never stopping as well three. Stepping back or coming back to a walk counts as a stop, unless you then go back to the start.
- A walk that has been shown a hint earns one star at most, even if you step back to the start. A hint that went before it was shown costs nothing. Start over and Try again begin an unhinted walk.
- The browser keeps your best on each of the collection's eight *exhibits*, and on no other slab.
- The performance is the dance that made the slab, and **Speeds and turns** lists its moves.

### Controls

| | Aim | Step |
|-|-|-|
| Mouse | Point ahead of the animal. Farther is faster | Click, or hold to keep walking |
| Touch | Drag | Lift your finger |
| Keys | The arrows. On a slider, Shift and an arrow go by 1 | Space, or hold it |
| Panel | The two sliders | The Step button |

- A click takes the step that the outline shows, whatever aimed it. A pen that can't hover aims where it comes down.
- Once the keys, a slider or a hint have aimed, or a walk has begun, the mouse takes the aim back only when it's more than 5 pixels from where it rested. Until then, holding it walks on with that same move. A newly loaded page may not know where it rests, and then its first move takes the aim, however small.
- Once two fingers are on the slab together, the step is called off, and no finger aims or steps until all have lifted or been interrupted. Steps that were already asked for go ahead.
- A second click or tap does nothing if it comes within half a second and 30 pixels of one that closed a dialog, whatever lies beneath it. After one that went to another slab, it can't work the slab, Step, Step back or Start over. The keys are never held up. A slower second tap on Mirror, which scrolls to the top, can land on Step or Start over on a short phone, and leave a stray or wipe a walk.
- During a walk, Space steps even if a button has the focus. Enter presses the button.
- Z, R and H go by the letter that's typed, so on a layout such as Russian you need the buttons.

### Hints

- Just when no pace and turn at all would light a print with the next step, the advice says "No print is in reach. Step back, or take a hint." That costs no stars.
- **Hint** looks for a *way on*: a run of steps that matches the slab from where the walk stands, with no further stray. Earlier strays may stay. The mud and the performance have no hints.
- If it finds one, it rings that way's next print, above the animal and beneath the piles' numbers. Asking again sets the pace and the turn to that step. A hint never takes a step, and until you ask, nothing shows the dance's order.
- If it finds none, it offers a button such as "Go back 4 steps", to the latest point of the walk from which it finds one. Nothing is taken back until you press that, which is like pressing Step back so many times, and can't be undone.
- **A hint can miss a way on.** It allows for feet that landed off center, but only looks for ways that take the dark prints in the dance's order, and misses some of those. So once you leave the recorded moves, it may send you as far as the start from a walk that could have been finished, even a nearly finished one on an exhibit. That's likeliest if you've lit prints out of order, or on a home-made slab at the slowest pace or the tightest turn.
- Asking ends any held walking. If steps are under way, the hint comes once they've landed, and there's none if they match the slab. Asking twice in that time is the same as asking once.
- A hint, shown or awaited, goes when you ask for a step or take one back, start over, reload or leave. Aiming doesn't remove it, and nor does Z when there's no step to take back.

### Slabs and links

- **Slabs** shows the exhibits, and digs up new dances. A slab that's dug up, home-made or mirrored has a link to send.
- A link counts as damaged if it starts the animal within 70 cm of the edge, where a foot could be off the stone. A damaged link says so, and opens the first slab.
- Links have no checksum, so one that's mistyped can open another slab with no warning. One that's cut off between two moves opens as a shorter slab that can still be matched, so long as it has four moves left.
- Some prints by the rim of a home-made slab need the keys or the sliders, since no point of the slab aims at them, and the page doesn't say so.

### The mud

- **Make your own** gives you wet mud to dance in, for 4 to 40 steps, and turns it into a slab.
- In mud that holds a step, Start over and R ask first, and say how many steps would go, counting any that haven't landed. Keeping the dance is the default, and Escape keeps it too. Asking ends any held walking.
- No one press of a key or a button, however long, takes more than one landed step out of the mud without asking. So a held Z acts once there.

### Mirror images

- **Mirror** opens a slab's mirror image, during the walk or the performance. The mud has none.
- The prints, their toes and the animal's start are flipped from side to side, as the slab lies on a desktop. On a phone that stands the slab on end, that's from top to bottom. Amber prints become teal and teal ones amber, so the right foot steps first. Each pace is the same, and each turn goes the other way.
- The flip is exact. The walking model rounds to whole centimeters, and on a mirror image it rounds the mirrored way, so halves can't add up to a different trail.
- Its title is the first slab's with ", mirrored" after it, and its address has `mirrored-` before the name, as in `?slab=mirrored-dash`. In all else it plays as a dug-up slab does, and nothing that's done on it changes the first slab's walk or stars.
- Mirror on a mirror image gives back the very slab that it came from, with its title and its walk, even after a reload or from a link. An exhibit keeps stars again.

### Saving

- Each tab keeps the landed steps of its unfinished walk on each slab, through a reload, Back, and visits to other slabs or the mud. A new tab begins slabs afresh, though a browser's Duplicate Tab copies them. An exhibit, a link to the same dance, and the mirror image of each count as four slabs.
- A walk comes back with the same lit prints, strays and pose, and Step back still undoes it. It's hinted just if it was, even with no steps, and a save that doesn't say is unhinted. Start over forgets that slab's walk, and so does matching it.
- If the browser's storage is full, or a saved walk is unreadable, the slab still plays, and is begun afresh when you come back. An older save never stands in for the walk that you left.
- Each tab keeps its own dance in the mud, with any steps in the air, until you start over, even once it's been turned to stone. A new tab begins with the one that was changed last, so closing a tab loses its dance, with no warning, if another has changed its own since.

### Small screens

- On an upright touch screen of 320 by 480 or more, the first screen shows the whole slab, with Step, Step back and Start over. The slab is only made smaller where they wouldn't fit, and its piles' numbers stay readable. A swipe that begins off the slab scrolls, and takes no step.
- At 390 by 800, the Hint button, its answer and the warning show without scrolling too. Mirror comes last, and may need scrolling to.
- From 320 pixels wide upward, every button, label and reading in the panel shows whole, inside its margins, in the walk, the mud and the performance.
- The performance can play out of sight, since Watch again doesn't scroll a phone back to the slab, and opening Speeds and turns can push part of the slab out of a short window.

## What's proved

`stet prove` proves these for every slab and every walk.

*Slabs* (gait, run, link)

- Every slab is a recorded run of the walking model. It keeps the start and the moves that it was given, each print is the model's footfall for its move, and each step begins where the last one ended. The feet take turns, and a step never ends with the hips within 120 cm of the edge.
- A link gives back the slab that it was made from, if that has 4 to 40 steps and starts on the left foot. A mirror image is sent by its first slab's link.
- A link opens just when it's well formed, and no text makes its reader panic.

*Mirror images* (gait, run, venue, walks)

- Every slab has one, and the mud has none. It's a recorded run, so all that's proved of slabs holds for it.
- Its start and each of its prints are the first slab's, flipped to the centimeter and the degree, with the feet exchanged and the turns opposite.
- Mirroring twice gives back the very slab, and an exhibit is that exhibit again. The name that's made for either one's address opens just that one.
- The two slabs' walks have separate places to be saved in.

*Prints* (matching, attempt, coach, layering, piles)

- A foot fits a print just when the rule above says so. A left foot never claims a right print, nor a right foot a left one.
- Each footfall claims at most one print, and only one that it fits. No print is claimed twice. If it fits any dark prints, it claims the nearest, and the earlier of two that are as near.
- The tally is the number of lit prints, and reaches the total just when the slab is matched. Every other step is a stray.
- The advice is "That fits" just when the step would light a print. Otherwise the reason that it picks is the right one.
- The order for drawing prints has each of them once, and goes only by their places, angles and sides, so it says nothing of the dance. During a walk the lit prints go beneath the dark ones.
- The prints that go into piles are the slab's dark ones, or in the mud all that the walk has made. Each is in just one pile, a chain joins any two in a pile, and prints in different piles are over 10 cm apart.

*Hints* (hints, aiming, coach, rehearsal)

- From any unfinished walk, doing just what the hints say matches the slab, keeps the steps that weren't gone back over, and leaves no new stray. Only the first hint can say to go back (`follow_the_hints`).
- A hinted step lights the print that the hint names. A walk of just the recorded moves gets the next recorded move.
- A hint goes back to the latest point from which its own search finds a way. It isn't proved that you had to go back.
- A hint only shows while the animal stands on an unmatched slab, is the one for where it stands, and marks the walk as hinted. Asking for one changes no step. It goes when a step is asked for or taken back, and no stepping, landing or stepping back takes the mark off.
- If no move would light a print, you get the warning "No print is in reach".

*Playing* (rehearsal, steering, touch, performance, progress)

- Every slab can be matched. Its recorded moves light every print, with no stray, however the frames fall and whatever was tried and taken back (`recorded_moves_match`). With no hint, asking for each before the last one lands earns three stars (`play_through`).
- A step that's asked for is taken, unless one is waiting already, the steps so far match the slab, or the mud is full. What lands is what was planned, and lights the same prints. Asking, landing and stepping back never panic.
- Stepping back calls off the steps that haven't landed, or else undoes just the last one that has. It counts as a stop, unless it goes back to the start.
- A match earns one star if the walk was hinted or any step strayed, two if the animal stopped, and otherwise three. Recording an award keeps the better of it and the old one, and changes no other slab's.
- A performance can only be made from an attempt that matches its slab, never from the mud, and it holds that slab's recorded dance.
- Given its saved moves, the mud comes back with just those, up to 40.
- Given what was saved of it, an unfinished walk comes back with the same footfalls, lit prints and strays, and is hinted just if it was (`comes_back_as_it_was_left`). Coming back counts as a stop if it has any step. No saved walk comes back already matched.
- An arrow key's nudge moves the pace to the next multiple of 20 cm, or the turn to the next of 15°, and leaves the other alone.
- A finger steers just while it's alone on the slab. Once two have been down together, none steers until all have lifted.

## What's only tested

`stet test` checks that the page keeps the rules above, which covers the controls, saving, small screens, the mud's question, and what Hint and Mirror do when they're pressed. It plays the first slab as shown above, and model.tests plays whole games against a slow model of the rules. It also checks these:

- *The stride.* The proofs know little of it but that the same move from the same pose gives the same print. Away from the edge, strides are longer at speed, and the outer foot crosses over in turns of more than 50°. The middle of each foot stays on the stone, from where the animal first stands. A step on a mirror image is the usual one, but for a centimeter of rounding each way.
- *Steering.* The animal walks on just while Space or the mouse is held. The outline and the advice are for the next step, even while a foot is in the air, and the foot lands where the outline was.
- *Drawing.* The prints are drawn where they lie and in the proved order, in the thumbnails too. The page shows the tally, the advice's words, and the animal where it has walked to, with no jumps on the way. Each pile's number is right, on the slab, and large enough on a phone either way up. The piles' middles say nothing of the dance's order.
- *Hints.* The warning is never a false alarm, as trying every pace and turn shows. In random walks on the exhibits and on dug-up slabs, a player who lights the prints in order, however far off center, isn't sent back while the next is in reach.
- *The performance.* It begins when the last print lights, and the animal dances it to the end with its tail swinging. A `tested claim` in game.stet checks the first of those after every event of every page test.
- *Stars.* The award that was earned is recorded for the right exhibit, and outlasts a reload and another tab's save. A mirror image leaves the first slab's walk and stars alone, however near its last foot is to landing when it's left.
- *Slabs.* The exhibits and the dances that are dug up are readable, and keep clear of the edge. The page makes links only of slabs that a link can hold.

A few things are checked in other ways:

- That the hips are never within 70 cm of the edge is part of a pose's type. It's **checked at run time** wherever it isn't proved, and as a link is read.
- That no two piles' numbers share their room is **checked on every call**. That there's always room, and that a number fits in its own, are tested.
- A hint's speed was **measured by hand**, in Chromium on a desktop. After 200 steps on a slab of 40 prints, the slowest that a search turned up took from 0.3 to 0.7 s, depending on the machine, and no longer on its mirror image. The time grows with the walk's length.
- A pen was only **tried by hand**, with simulated input.
- The sound's pitches are tested, and so is playing with it on, but nobody has listened to it.

## The code

It's all in site/src. While you work, `stet run --watch` serves each change.

| | Files |
|-|-|
| The rules | gait, run, matching, attempt, rehearsal, coach, layering, piles, labels, geometry |
| The search for a hint | hints, aiming |
| Slabs | collection, quarry, link, venue |
| The animal's motion | posture, performance |
| The state of play | game, sound |
| Input | aim, pointer, keyboard, double_click, and the rules in steering and touch |
| Saving | saving, walks, mud, progress |
| Views | app, stage, stone, prints, dinosaur, controls, recital, gallery, studio, help, drawing, framing |

A file's tests are beside it, in a .tests file of the same name. Those that span several files are in hints_on_the_page.tests, mirror_on_the_page.tests, layout.tests and model.tests, and the helpers that they all share are in playing.tests.

The page uses Stet's look, icons, dialog, shortcuts, toasts and tooltips. Space is handled by hand, since widgets/shortcuts doesn't hear a key being let go. It leaves out extra/zoomable, because dragging and the arrow keys already steer.
