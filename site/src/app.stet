// The page's layout.
import widgets/tooltips

import ./collection { Exhibit }
import ./controls { Advice, Controls, Tally }
import ./game
import ./keyboard
import ./recital { Program }
import ./stage { Stage }

view Page() {
  <div class="page dark" on.keydown={keyboard.press(event)} on.keyup={keyboard.release(event)}>
    <header>
      <h1>"Dance " <em>"of the"</em> " Trackway"</h1>
    </header>
    <main>
      <div class="plinth"><Stage/></div>
      <aside>
        <hgroup>
          <h2>{Exhibit.stroll.title}</h2>
          <p>{Exhibit.stroll.caption}</p>
        </hgroup>
        if game.show is some(show) and game.rehearsal.award() is some(award) {
          <Program show={show} award={award}/>
        } else {
          <Tally/>
          <Advice/>
          <Controls/>
          <Instructions/>
        }
      </aside>
    </main>
    <tooltips.Tooltips/>
  </div>
}

view Instructions() {
  <p class="muted with-mouse">
    "Point ahead of the dinosaur, and it chases your dragonfly. Click to step, or hold to keep walking. The arrow keys and Space work too."
  </p>
  <p class="muted with-touch">
    "Drag ahead of the dinosaur, and it chases your dragonfly. Lift your finger to step."
  </p>
}
