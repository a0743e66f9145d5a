// How to play.
import widgets/dialog
import widgets/shortcuts

import ./keyboard
import ./matching { reach, twist }
import ./piles { pile_reach }

pub view Instructions() {
  <p class="muted with-mouse">
    "Point ahead of the dinosaur, and it chases your dragonfly. Click to step, or hold to keep "
    "walking. The arrow keys and Space work too."
  </p>
  <p class="muted with-touch">
    "Drag ahead of the dinosaur, and it chases your dragonfly. Lift your finger to step."
  </p>
}

pub view Help(on.close) {
  <dialog.Dialog aria-label="How to play" on.close={on.close()}>
    <div class="stack">
      <h2 tabindex="-1" autofocus>"How to play"</h2>
      <p>
        "An animal danced here long ago. Put a foot in each of its prints, and it will dance again. "
        <strong class="left">"Left feet are amber"</strong>", and "
        <strong class="right">"right feet are teal"</strong>
        ". A print's small spur is on its inner side."
      </p>
      <p>
        "You choose the pace and the turn, and the legs do the rest. The farther off the dragonfly "
        "is, the longer the stride. The dotted outline shows where the next foot will land, and you "
        "can aim it while the last is still in the air."
      </p>
      <p>
        "A print lights when the proper foot lands within {reach} cm and {twist}° of it. If no print "
        "is in reach, the advice says so. Step back and try another way, or take a hint."
      </p>
      <p>
        "A hint rings the next print of a way to finish, and asking again aims at it. If it finds no "
        "way, it offers to go back to where it finds one. A walk that has had a hint earns one star "
        "at most, until you start over."
      </p>
      <p>
        "Prints within {pile_reach} cm of each other make a pile. A number such as ×3 says how many "
        "dark prints a pile holds, and each needs a step of its own."
      </p>
      <p>"Mirror opens the same dance with left and right exchanged, and brings you back again."</p>
      <p>
        "Space takes a step, and holding it keeps the animal walking. For a finer aim, Tab to a "
        "slider, and hold Shift with the arrows."
      </p>
      <shortcuts.Sheet commands={keyboard.commands}/>
      <button class="primary" on.click={on.close()}>"Back to the slab"</button>
    </div>
  </dialog.Dialog>
}
