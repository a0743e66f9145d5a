# Dance of the Trackway

A game in a web page, drawn in HTML and SVG. A slab of stone holds a tangle of footprints. Steer a dinosaur's skeleton so that its feet fall into them, and it comes back to life and performs the dance that made them.

It's written in Stet, whose pages are experimental, and has only been tried in Chromium.

    stet run --watch    # serves the page, and prints its address
    stet test
    stet prove

## Playing

You choose a pace and a turn for each step, and a dotted outline shows where the foot will land. Left feet are amber, and right feet are teal. A print has a dull shade of its color until it's lit.

| | Aim | Step |
|-|-|-|
| Mouse | Point ahead of the animal. Farther is faster | Click, or hold to keep walking |
| Touch | Drag | Lift your finger |
| Keys | The arrows. On a slider, Shift and an arrow go by 1 | Space, or hold it. Z steps back, R starts over, and H asks for a hint |
| Panel | The two sliders | The Step button |

- A click takes the step that the outline shows, whatever aimed it. Once the keys, a slider or a hint have aimed, or a walk has begun, the mouse takes the aim back only when it's more than 5 pixels from where it rested. Until then, holding it walks on with that same move.
- Prints can be lit in any order. The performance is the dance that made the slab, and **Speeds and turns** lists its moves.
- The edge refuses no step. The hips slide along a margin 120 cm inside it, so an animal that faces it treads in place, and its prints pile up.
- Two dark prints are in one *pile* if their middles are 10 cm apart or less, whatever their feet and angles, or if a chain of such pairs joins them. Each pile shows how many dark prints it holds, as "×15", upright and above the animal. In the mud, every print that has landed counts. A lone print has no number, and thumbnails and the performance have none. A number that would lie on another stands beside its pile, with a line to it.
- A step is settled once it begins, and you can aim the next while the foot is in the air.
- Step back, or Z, calls off all the steps that haven't landed, even two. If there are none, it takes back the last one that has. On stone, holding Z goes on stepping back. In the mud, a press acts once, however long it's held.
- Once two fingers are on the slab together, the step is called off, and no finger aims or steps until all have lifted. Steps that were already asked for go ahead. The next touch works as usual, also after an interrupted one.
- A second click or tap does nothing if it comes within half a second and 30 pixels of one that closed a dialog, whatever lies beneath it. After one that went to another slab, such a click can't work the slab, Step, Step back or Start over. The keys are never held up.
- Matching a slab earns one star, leaving no stray step two, and never stopping as well three, so long as you take no hint. The browser keeps your best on each of the collection's eight slabs.
- Each tab keeps the landed steps of its unfinished walk on each slab, dug-up and home-made ones too, through a reload, Back, and visits to other slabs or the mud. A new tab begins slabs afresh, though a browser's Duplicate Tab copies them. An exhibit and a link to the same dance count as two slabs, since only the exhibit keeps stars.
- A walk comes back with the same lit prints, strays and pose, and Step back still undoes it. Steps that hadn't landed are called off, as Step back would do. Coming back counts as a stop, unless you then go back to the start. Start over forgets that slab's walk, and so does matching it.
- If the browser's storage is full, or a saved walk is unreadable, the slab still plays, and is begun afresh when you come back. An older save never stands in for the walk that you left.
- **Slabs** also digs up new dances. **Make your own** gives you wet mud to dance in, for 4 to 40 steps, and turns it into a slab that you can send as a link.
- The mud keeps its dance until you start over, even once it's been turned to stone. Each tab has its own, and a new tab begins with the one that was changed last.
- In mud that holds a step, Start over and R ask first, and say how many steps would go, counting any that haven't landed. Keeping the dance is the default, and Escape keeps it too. Asking ends any held walking. On stone, Start over acts at once.
- A link counts as damaged if it starts the animal within 70 cm of the edge, where a foot could be off the stone.
- Links have no checksum. One that's cut off between two moves opens with no warning, as a shorter slab that can still be matched, so long as it has four moves left.
- During a walk, Space steps even if a button has the focus. Enter presses the button.

### Mirror images

- **Mirror** opens a slab's mirror image, during the walk or the performance. The mud has none. It leaves the slab as going to any other does, so it ends held walking and calls off the steps that haven't landed.
- The prints, their toes and the animal's start are flipped from side to side, as the slab lies on a desktop. On a phone that stands the slab on end, that's from top to bottom. Amber prints become teal and teal ones amber, so the right foot steps first. Each pace is as it was, and each turn goes the other way.
- The flip is exact. The walking model rounds to whole centimeters, and on a mirror image it rounds the mirrored way, so halves can't add up to a different trail.
- Its title is the first slab's with ", mirrored" after it. In all else it plays as a dug-up slab does: it has a walk of its own and a link to send, and the collection keeps no stars for it.
- Its address is the first slab's with `mirrored-` before the name, as in `?slab=mirrored-dash`. The mirror images of an exhibit and of a link to the same dance count as two slabs.
- Mirror on a mirror image gives back the very slab that it came from, with its title and its half-done walk, even after a reload or from a link. An exhibit keeps stars again.
- Nothing that's done on a mirror image changes the first slab's walk or its stars.
- On a phone the button may need scrolling to, and it pushes nothing off the first screen.

### When you're stuck

- Just when no pace and turn at all would light a print with the next step, the advice says "No print is in reach. Step back, or take a hint." That costs no stars.
- **Hint**, or H, looks for a *way on*: a run of steps that matches the slab from where the walk stands, with no further stray. Earlier strays may stay. The mud and the performance have no hints.
- If it finds one, it rings that way's next print, above the animal and beneath the piles' numbers. Asking again sets the pace and the turn to that step. A hint never takes a step, and until you ask, nothing shows the dance's order.
- If it finds none, it offers a button such as "Go back 4 steps", to the latest point of the walk from which it finds one. That's like pressing Step back so many times, and nothing is taken back until you press it.
- **It only looks for ways that take the dark prints in the dance's order, and it can miss some of those.** So it may send you back from a walk that could have been finished. It allows for feet that landed off center, and a walk of just the recorded moves gets the next recorded move.
- From any walk, doing just what the hints say matches the slab with no new stray, and you're sent back once at most, at the beginning.
- Asking ends any held walking. If steps are under way, the hint comes once they've landed, and there's none if they match the slab. Asking twice in that time is the same as asking once.
- A hint, shown or awaited, goes when you ask for a step or take one back, start over, reload or leave. Aiming doesn't remove it, and nor does Z when there's no step to take back.
- A walk that has been shown a hint of either kind earns one star at most, even if you step back to the start. A hint that went before it was shown costs nothing, and better stars that were saved stay.
- The tab keeps that a walk was hinted along with its steps, even if it has none. Start over and Try again begin an unhinted walk, and walks that were saved before there were hints come back unhinted.

### Limits

- Some prints by the rim of a home-made slab need the keys or the sliders, since no point of the slab aims at them, and the page doesn't say so.
- Only one step can wait behind the one that's in the air, so a third that's asked for quickly is dropped with no sign, even while the advice says "That fits".
- A hint can send back a walk that's nearly finished, even on an exhibit, and Go back can't be undone.
- Mirror scrolls to the top, so on a short phone a second tap over half a second later can land on Step or Start over, and leave a stray or wipe a walk.
- Closing a tab loses its dance in the mud, with no warning, if another tab has changed its own mud since.
- The performance can play out of sight, since Watch again doesn't scroll a phone back to the slab, and opening Speeds and turns can push part of the slab out of a short window.
- Z, R and H go by the letter that's typed, so on a layout such as Russian they do nothing, and you need the buttons.
- Until the mouse has moved on a newly loaded page, the page may not know where it rests, and then its first move takes the aim, however small.

## The rules

A foot *fits* a print if it's the same foot, within 22 cm and 30°. A print that's lit can't be claimed again.

These are **proved**, for every slab and every walk. The proofs cover the rules, and stop at the page. That a key, a click or a touch asks for the right thing, that the answer is drawn, and that it's saved and loaded, are only tested.

*Slabs* (gait, run, link)

- Every slab is a recorded run of the walking model. It keeps the start and the moves that it was given, each print is the model's footfall for its move, and each step begins where the last one ended. The feet take turns, and a step never ends with the hips within 120 cm of the edge.
- A link gives back the slab that it was made from, if that has 4 to 40 steps and starts on the left foot. A mirror image is sent by its first slab's link, as below.
- A link opens just when it's well formed, and no text makes its reader panic. One that's been cut or mistyped can still be well formed, and then opens another slab.

*Mirror images* (gait, run, venue, walks)

- Every slab has one, and the mud has none. It's a recorded run like any other, so all that's proved here of slabs holds for it.
- Its start and each of its prints are the first slab's, flipped to the centimeter and the degree, with the feet exchanged. Each pace is the same, and each turn is the opposite.
- Mirroring twice gives back the very slab, and an exhibit is that exhibit again. The address that's made for either one opens just that one.
- Nothing that's done on a mirror image changes the first slab's walk or stars. Of this, it's proved only that the two walks have separate places to be saved in. The rest is tested.

*Prints* (matching, attempt, coach, layering, piles)

- A foot fits a print just when the sentence above says so.
- A left foot never claims a right print, nor a right foot a left one.
- Each footfall claims at most one print, and only one that it fits. No print is claimed twice.
- If a footfall fits any dark prints, it claims the nearest of them, and the earlier of two that are as near.
- The tally is the number of lit prints, and reaches the total just when the slab is matched. Every other step is a stray.
- The advice is "That fits" just when the step would light a print. Otherwise the reason that it picks is the right one.
- The order for drawing prints has each of them once, and goes only by their places, angles and sides, so it says nothing of the dance. During a walk the lit prints go beneath the dark ones, so they never hide one that's left.
- The prints that go into piles are the slab's dark ones, or in the mud all that the walk has made. Each is in just one pile, a chain joins any two in a pile, and prints in different piles are over 10 cm apart.

*Hints* (hints, aiming, coach)

- From any unfinished walk on any slab, doing just what the hints say matches it, keeps the steps that weren't gone back over, and leaves no new stray. Only the first hint can say to go back (`follow_the_hints`).
- A hinted step lights the print that the hint names. A walk of just the recorded moves gets the next recorded move.
- A hint goes back to the latest point from which its own search finds a way. It isn't proved that you had to go back. Once you leave the recorded moves, it may send you as far as the start from a walk that could have been finished, above all if you've lit prints out of the dance's order.
- If no move would light a print, you get the warning "No print is in reach". That it's never a false alarm is only tested, against trying every pace and turn.

*Playing* (rehearsal, steering, touch, performance, progress)

- Every slab can be matched. Its recorded moves light every print, with no stray step, however the frames fall and whatever was tried and taken back (`recorded_moves_match`). With no hint, asking for each before the last one lands earns three stars (`play_through`).
- A step that's asked for is taken, unless one is waiting already, the steps so far match the slab, or the mud is full. What lands is what was planned, and lights the same prints. Asking, landing and stepping back never panic.
- Stepping back calls off the steps that haven't landed, or else undoes just the last one that has. It counts as a stop, unless it goes back to the start.
- A hint only shows while the animal stands on an unmatched slab, is the one for where it stands, and marks the walk as hinted. Asking for one changes no step. It goes when a step is asked for or taken back, and no stepping, landing or stepping back takes the mark off.
- A match earns one star if the walk was hinted or any step strayed, two if the animal stopped, and otherwise three. Recording an award keeps the better of it and the old one, and changes no other slab's.
- A performance can only be made from an attempt that matches its slab, never from the mud, and it holds that slab's recorded dance.
- Given its saved moves, the mud comes back with just those, up to 40.
- Given what was saved of it, an unfinished walk comes back with the same footfalls, lit prints and strays, and is hinted just if it was (`comes_back_as_it_was_left`). Coming back counts as a stop if it has any step, so those steps earn no more stars for the break. No saved walk comes back already matched.
- An arrow key's nudge moves the pace to the next multiple of 20 cm, or the turn to the next of 15°, and leaves the other alone.
- A finger steers just while it's alone on the slab. Once two have been down together, none steers until all have lifted.

The proofs stop at the walking model's geometry, of which they know little but that the same move from the same pose gives the same print. So the geometry, like the page, is **only tested**, as follows.

- Away from the edge, strides are longer at speed, and the outer foot crosses over in turns of more than 50°. The middle of each foot stays on the stone, both where the animal first stands and wherever it steps.
- The pointer, the keys and the sliders ask for the right moves, only the finger that steers takes a step, and the animal walks on just while Space or the mouse is held. The outline and the advice are for the next step, even while a foot is in the air, and the foot lands where the outline was, however it was aimed.
- The page draws the prints where they lie and in the order above, in the thumbnails too. It shows the tally, the advice's words, and the animal where it has walked to, with no jumps on the way.
- Each pile's number is right, upright, on the slab and above the animal, and large enough on a phone either way up. The piles' middles say nothing of the dance's order. A dark left print is amber, and far duller than a lit one.
- On an upright touch screen of 320 by 480 or more, the first screen shows the whole slab, with Step, Step back and Start over. The slab is only made smaller where they wouldn't fit, and its piles' numbers stay readable. A swipe that begins off the slab scrolls, and takes no step.
- From 320 pixels wide upward, every button, label and reading in the panel shows whole, inside its margins, in the walk, the mud and the performance.
- The ring is on the hint's print, above the animal and beneath the numbers. An awaited hint comes when the steps land, asking again aims, and Go back takes back as many steps as it says. At 390 by 800, the slab, the Hint button, its answer and the warning show without scrolling.
- On the exhibits and on dug-up slabs, a player who lights the prints in order, however far off center, isn't sent back while the next is in reach. That's tested on random walks, and isn't true of every slab. Home-made ones at the slowest pace or the tightest turn have the most misses.
- The performance begins when the last print lights, and the animal dances it to the end with its tail swinging. A `tested claim` in game.stet checks the first of those after every event of every page test.
- The award that was earned is the one that's recorded, for the right exhibit, and it outlasts a reload and another tab's save.
- The dance in the mud outlasts a reload, Back, a visit to a slab and another tab's dancing. It outlasts its own tab's closing only if it's the one that was changed last.
- No one press of a key or a button, however long, takes more than one landed step out of the mud without asking, and nothing that's held walks on behind the question.
- Choosing a slab or answering a question takes no step, even by a double click or tap. The second half of one that closed a dialog works no control either.
- Each tab's walk on each slab, and whether it was hinted, are kept and forgotten as "Playing" says.
- Mirror opens the right slab, with the right title, ends held walking and calls off steps. Nothing that's done on a mirror image changes the first slab's walk or stars, however near its last foot is to landing when it's left. The button comes last on a phone.
- A step on a mirror image is the usual one, but for a centimeter of rounding each way.
- The exhibits and the dances that are dug up are readable, and keep clear of the edge.
- The page makes links only of slabs that a link can hold.

model.tests also plays whole games against a slow model of these rules.

That the hips are never within 70 cm of the edge is part of a pose's type. It's **checked at run time** wherever it isn't proved, and a link's start is tested as the link is read.

That no two piles' numbers share their room is **checked on every call**, as each is placed. That there's always room, and that a number fits in its own, are tested.

A hint's speed was **measured by hand**, in Chromium on a desktop. After 200 steps on a slab of 40 prints, the slowest that a search turned up took from 0.3 to 0.7 s, depending on the machine, and no longer on its mirror image. The time grows with the walk's length.

A pen was only **tried by hand**, with simulated input. One that can't hover aims where it comes down.

The sound's pitches are tested, and so is playing with it on, but nobody has listened to it.

## The code

It's all in site/src.

| | Files |
|-|-|
| The rules | gait, run, matching, attempt, rehearsal, steering, touch, coach, aiming, hints, layering, piles, labels, geometry |
| Slabs | collection, quarry, link, venue |
| The animal's motion | posture, performance |
| State and input | game, progress, mud, walks, keyboard, mouse, double_click, framing, sound |
| Views | app, stage, stone, prints, dinosaur, controls, recital, gallery, studio, help, drawing |

The page uses Stet's look, icons, dialog, shortcuts, toasts and tooltips. Space is handled by hand, since widgets/shortcuts doesn't hear a key being let go. It leaves out extra/zoomable, because dragging and the arrow keys already steer.
