// The page's layout.
import icons { Icon }
import widgets/toasts
import widgets/tooltips

import ./controls { Advice, Controls, Tally }
import ./gallery { Gallery, Onward }
import ./game
import ./keyboard
import ./recital { Program }
import ./sound
import ./stage { Stage }
import ./studio { Share, Studio }

view Page() {
  <div class="page dark" on.keydown={keyboard.press(event)} on.keyup={keyboard.release(event)}>
    <Masthead/>
    <main>
      <div class="plinth"><Stage/></div>
      <Panel/>
    </main>
    <toasts.ToastList/>
    <tooltips.Tooltips/>
  </div>
}

view Masthead() {
  var is_browsing = false

  <header>
    <h1>"Dance " <em>"of the"</em> " Trackway"</h1>
    <a class="button ghost" href="?slab=mud"><Icon name={icons.footprints}/>"Make your own"</a>
    <button class="ghost" on.click={@is_browsing = true}>
      <Icon name={icons.layout_grid}/>"Slabs"
    </button>
    <button
      class="ghost icon"
      aria-label="Sound"
      data-tip="Sound"
      aria-pressed={sound.is_on}
      on.click={sound.toggle()}
    >
      <Icon name={if sound.is_on { icons.volume_2 } else { icons.volume_x }}/>
    </button>
  </header>
  if @is_browsing { <Gallery on.close={@is_browsing = false}/> }
}

view Panel() {
  <aside>
    if game.is_link_damaged {
      <p class="alert warning" role="alert">
        "That link is damaged, so here is the first slab instead."
      </p>
    }
    <hgroup>
      <h2>{game.venue.title()}</h2>
      <p>{game.venue.caption()}</p>
    </hgroup>
    if game.show is some(show) and game.rehearsal.award() is some(award) {
      <Program show={show} award={award}/>
      <Onward/>
    } else {
      if game.venue == :mud {
        <Studio/>
      } else {
        <Tally/>
        <Advice/>
      }
      <Controls/>
      <Instructions/>
    }
    if game.venue is :find(_) { <Share/> }
  </aside>
}

view Instructions() {
  <p class="muted with-mouse">
    "Point ahead of the dinosaur, and it chases your dragonfly. Click to step, or hold to keep walking. The arrow keys and Space work too."
  </p>
  <p class="muted with-touch">
    "Drag ahead of the dinosaur, and it chases your dragonfly. Lift your finger to step."
  </p>
}
