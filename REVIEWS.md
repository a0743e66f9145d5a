# Reviews

Bugs 1 to 6 have since been mended. README.md gives the other points, most of them under "Limits".

## 2027-01-09, at e1e155c

I read the rules, the state and the views, and played the built page in Chromium with a simulated mouse, pen, keys and touch, in windows from 320 to 1920 pixels wide. Moves are (pace, turn).

These all went as README.md says: a mirror image matched for three stars with none recorded, and hinted without marking its first slab; reload, Back, and the mud out of the browser's cache; Back while the mud's question is up; Space let go behind a dialog; damaged, upper-case and 40-step links; full storage; a hint after 2,000 steps; and 6,000 dug-up slabs, none of them crowded or bent by the edge. I saw no panic, and no proved rule fail.

### Bugs, worst first

**1. Holding Z wipes a dance in the mud for good, with no question.**

- Input: in empty mud, dance (60, 30) six times. Press Z, and hold it until the keyboard has repeated it six times, which takes under a second. Reload.
- Right: "5 steps so far", or a question first. README.md says "No one key or button takes more than a step out of the mud", and R asks so that one key can't wipe a dance.
- Seen: "0 steps so far", also after the reload and in a new tab. Each repeat takes a step, and nothing brings them back.

**2. After aiming by the keys or a hint, a click doesn't step where the outline is.**

- Input: on a fresh Morning Stroll at 1280 by 800, rest the mouse on the slab at (430, 530) in the window. Press H twice. The outline is on the ringed print, and the page says "That fits. Take the step." and "you're aimed at it". Click without moving the mouse.
- Right: 1 of 8 and no stray. The page says "Click to step", and README.md says that "the foot lands where the outline was".
- Seen: the step is (140, 58), which was never shown: 0 of 8, 1 stray, and "No print is in reach". The arrows do it too. With the mouse at (348, 388), Up twice reads 100 cm, and a click steps 63 cm.

**3. Double-clicking a slab in the collection takes a stray step on it.**

- Input: at 1280 by 800, press Slabs, and double-click the middle of The Dash, 0.1 s apart.
- Right: the Dash with 0 of 11 and no stray, since the player only chose a slab.
- Seen: "0 of 11 prints lit, 1 stray step", so the walk earns one star unless the player notices and takes it back. The Pirouette and the Courtship do the same, and so does a double tap on the Dash at 390 by 800.

**4. On a touch screen 320 pixels wide, the panel runs off the right edge.**

- Input: open the Morning Stroll at 320 by 568, with touch, and scroll down.
- Right: the pace, the turn and every label can be read.
- Seen: the panel reaches to 358 pixels, and can't be scrolled sideways. The pace "60 cm" shows as part of its "6", and the turn as "str". Start over, Quick, the count of strays, the caption and a hint's "Go back 4 steps" are cut off too. The buttons' row is also too wide at 344.

### For the owner to decide

- **A hint can send back a walk that's nearly finished.** README.md allows this, but it happens on the exhibits, and Go back can't be undone. On the Whirlpool take (140, 15), (140, 30), (140, 45), (140, 45), (140, 37), (134, 16), (113, 36), (117, 47), (100, 35), (25, -120), (139, -115), (140, -31), (138, -33), (128, -49), (140, -120), (68, 12), (99, 8), (44, 120) and (123, 76): 19 of 22, and no stray. The hint says "Go back 10 steps", though (63, 35), (140, -120) and (125, 3) match the slab. On the Great Tangle, each of 33 random walks that matched it with no stray would have been sent back at some point, one of them from 24 of 30 to the very start. On the first six exhibits, none of 60 each was.
- **On a short phone, tapping Mirror twice can wipe a walk.** Mirror scrolls to the top, which puts Step, Step back and Start over under the finger. At 390 by 664, leave two steps on the mirrored Stroll and go back to the Stroll. Scroll to the bottom, and tap (320, 626) twice, 0.6 s apart. The second tap is Start over, and the mirror image's walk is gone. From the mirror image, the same at (74, 626) leaves a stray on the first slab. Taps 0.35 s apart did no harm.
- **A dance in the mud can go with its tab, with no warning.** Dance six steps in one tab, wipe the mud in a second, and close the first. A new tab has empty mud. README.md says that only the dance that was changed last is kept.
- **A link that's cut between two moves opens as a shorter slab, with no warning.** I saw 8 prints become 6. An earlier ticket chose this.

## 2027-01-09, a second review, at 5576131

The code is as it was, so all of the above is still open. I played the built page in Chromium, where the first review hadn't looked. Moves are (pace, turn).

I played 97 random games against a model that I wrote apart from the page, on plain and mirrored links of 4 to 40 steps, many of them at the edge or the limits. They had strays, Z, reloads and 1,600 hints. At 3,100 points the tally and the strays agreed, and the warning agreed with trying every move. Every hinted step lit its ringed print.

These also went as they should: storage that's blocked altogether; stars, sound and mud on a page out of the browser's cache; turning the phone in mid-walk, or while away; taps on a scrolled page; the dialogs by keys alone; keys after the focused button is disabled; Caps Lock; and odd addresses such as `?slab=%`. By my model, the pointer can reach each recorded step of the exhibits and of 75 dug-up slabs. I saw no panic, and no proved rule fail.

### Bugs, worst first

**5. On a short touch screen the slab fills the page, and trying to scroll takes a stray step.**

- Input: open a fresh Morning Stroll at 375 by 553, with touch. That's about what a small phone's browser leaves. Swipe up from (187, 473) to (187, 200), to see the rest of the page.
- Right: the whole slab fits, with room to scroll by, and a player who looks for the controls loses nothing.
- Seen: the slab runs from the title bar to below the screen, so no instructions, tally or Step back show. The swipe scrolls nothing and leaves "1 stray step", which is out of sight, and holds the walk to one star. Only the title bar and a 4-pixel margin are left to scroll by, and a slow swipe across the bar moves the page 33 pixels. It's the same at 360 by 560, and at 540 by 720, where 90 pixels of the slab are cut off.

**6. Double-clicking an answer to the mud's question adds a step to the dance.** This is bug 3 in other places.

- Input: at 1280 by 800, dance (60, 30) four times in empty mud. Press Start over, and double-click Keep the dance, 0.1 s apart.
- Right: "4 steps so far", since the player asked to keep the dance as it was.
- Seen: "5 steps so far", with a step of (140, -52) that was never aimed. Double-clicking Wipe the mud leaves "1 step so far", and double-clicking Dig up a new slab opens it with "1 stray step".

### For the owner to decide

- **The pointer can't reach some prints of a home-made slab.** In empty mud, dance (140, 0) six times by the keys, and turn it to stone: `?slab=012c018600008c788c788c788c788c788c78`. Take the first five moves. Now no point of the slab aims at the last print: at the rim the pace is only 42 cm, and the advice still says to steer onto a print. At 390 by 800, a finger that's dragged past the rim to (195, 15) gets "That fits. Take the step.", and lifting it does nothing. The keys and the sliders do match the slab, but nothing tells a friend who's sent it that they're needed.
- **A third quick step is dropped with no sign, and the next one strays.** README.md allows just one waiting step. On a fresh Stroll at Steady, ask for (80, 0), (80, 0) and (80, 15) within 0.6 s, and (80, 30) half a second later. Those are its recorded moves. Before the third, the page says "That fits. Take the step.", and Step is enabled. The walk ends at 2 of 8 with 1 stray. The third star invites just this hurry.
- **One Z can take two steps out of the mud.** Dance four steps, press Space twice quickly, and press Z before they land: "6 steps so far" becomes 4. A reload at that moment would have kept all six. README.md says both that stepping back calls off the steps that haven't landed, and that no one key takes more than a step.
- **The performance can play out of sight.** On the Great Tangle at 390 by 664, scroll to Watch again and press it. The page stays where it is, with 134 of the slab's 539 pixels showing and the animal off the screen. At 1366 by 657, opening Speeds and turns pushes the bottom quarter of the slab out of the window.
- **Z, R and H do nothing on a Russian keyboard layout,** where those keys type я, к and р. The buttons can be used instead.
