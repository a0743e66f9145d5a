# Reviews

## 2027-01-09, at e1e155c

I read the rules, the state and the views, and played the built page in Chromium with a simulated mouse, pen, keys and touch, in windows from 320 to 1920 pixels wide. Moves are (pace, turn).

These all went as README.md says: a mirror image matched for three stars with none recorded, and hinted without marking its first slab; reload, Back, and the mud out of the browser's cache; Back while the mud's question is up; Space let go behind a dialog; damaged, upper-case and 40-step links; full storage; a hint after 2,000 steps; and 6,000 dug-up slabs, none of them crowded or bent by the edge. I saw no panic, and no proved rule fail.

### Bugs, worst first

**1. Holding Z wipes a dance in the mud for good, with no question.**

- Input: in empty mud, dance (60, 30) six times. Press Z, and hold it until the keyboard has repeated it six times, which takes under a second. Reload.
- Right: "5 steps so far", or a question first. README.md says "No one key or button takes more than a step out of the mud", and R asks so that one key can't wipe a dance.
- Seen: "0 steps so far", also after the reload and in a new tab. Each repeat takes a step, and nothing brings them back.

**2. After aiming by the keys or a hint, a click doesn't step where the outline is.**

- Input: on a fresh Morning Stroll at 1280 by 800, rest the mouse on the slab at (430, 530) in the window. Press H twice. The outline is on the ringed print, and the page says "That fits. Take the step." and "you're aimed at it". Click without moving the mouse.
- Right: 1 of 8 and no stray. The page says "Click to step", and README.md says that "the foot lands where the outline was".
- Seen: the step is (140, 58), which was never shown: 0 of 8, 1 stray, and "No print is in reach". The arrows do it too. With the mouse at (348, 388), Up twice reads 100 cm, and a click steps 63 cm.

**3. Double-clicking a slab in the collection takes a stray step on it.**

- Input: at 1280 by 800, press Slabs, and double-click the middle of The Dash, 0.1 s apart.
- Right: the Dash with 0 of 11 and no stray, since the player only chose a slab.
- Seen: "0 of 11 prints lit, 1 stray step", so the walk earns one star unless the player notices and takes it back. The Pirouette and the Courtship do the same, and so does a double tap on the Dash at 390 by 800.

**4. On a touch screen 320 pixels wide, the panel runs off the right edge.**

- Input: open the Morning Stroll at 320 by 568, with touch, and scroll down.
- Right: the pace, the turn and every label can be read.
- Seen: the panel reaches to 358 pixels, and can't be scrolled sideways. The pace "60 cm" shows as part of its "6", and the turn as "str". Start over, Quick, the count of strays, the caption and a hint's "Go back 4 steps" are cut off too. The buttons' row is also too wide at 344.

### For the owner to decide

- **A hint can send back a walk that's nearly finished.** README.md allows this, but it happens on the exhibits, and Go back can't be undone. On the Whirlpool take (140, 15), (140, 30), (140, 45), (140, 45), (140, 37), (134, 16), (113, 36), (117, 47), (100, 35), (25, -120), (139, -115), (140, -31), (138, -33), (128, -49), (140, -120), (68, 12), (99, 8), (44, 120) and (123, 76): 19 of 22, and no stray. The hint says "Go back 10 steps", though (63, 35), (140, -120) and (125, 3) match the slab. On the Great Tangle, each of 33 random walks that matched it with no stray would have been sent back at some point, one of them from 24 of 30 to the very start. On the first six exhibits, none of 60 each was.
- **On a short phone, tapping Mirror twice can wipe a walk.** Mirror scrolls to the top, which puts Step, Step back and Start over under the finger. At 390 by 664, leave two steps on the mirrored Stroll and go back to the Stroll. Scroll to the bottom, and tap (320, 626) twice, 0.6 s apart. The second tap is Start over, and the mirror image's walk is gone. From the mirror image, the same at (74, 626) leaves a stray on the first slab. Taps 0.35 s apart did no harm.
- **A dance in the mud can go with its tab, with no warning.** Dance six steps in one tab, wipe the mud in a second, and close the first. A new tab has empty mud. README.md says that only the dance that was changed last is kept.
- **A link that's cut between two moves opens as a shorter slab, with no warning.** I saw 8 prints become 6. An earlier ticket chose this.
