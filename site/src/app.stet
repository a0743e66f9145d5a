// The page's layout.
import icons { Icon }
import widgets/dialog
import widgets/toasts
import widgets/tooltips

import ./aim
import ./controls { Advice, Controls, Tally }
import ./double_click
import ./framing
import ./gallery { Gallery, Mirror, Onward }
import ./game
import ./help { Help, Instructions }
import ./keyboard
import ./recital { Program }
import ./sound
import ./stage { Stage }
import ./studio { Share, Studio }
import ./venue { Venue }

view Page() {
  <div
    class="page dark"
    on.keydown={keyboard.press(event)}
    on.keyup={keyboard.release(event)}
    on.pointerover={aim.watch_mouse(event)}
    on.pointermove={aim.watch_mouse(event)}
  >
    <double_click.Guard>
      <Masthead/>
      <main>
        <div class="plinth" class.on-end={framing.is_on_end}><Stage/></div>
        <Panel/>
      </main>
      <dialog.ConfirmDialog/>
    </double_click.Guard>
    <toasts.ToastList/>
    <tooltips.Tooltips/>
  </div>
}

view Masthead() {
  var is_browsing = false
  var is_helping = false

  <header>
    <h1>"Dance " <em>"of the"</em> " Trackway"</h1>
    <a class="button ghost" href={Venue.mud.address()} aria-label="Make your own">
      <Icon name={icons.footprints}/><span class="wide-only">"Make your own"</span>
    </a>
    <button class="ghost" aria-label="Slabs" on.click={@is_browsing = true}>
      <Icon name={icons.layout_grid}/><span class="wide-only">"Slabs"</span>
    </button>
    <button
      class="ghost icon"
      aria-label="Sound"
      data-tip="Sound"
      aria-pressed={sound.is_on}
      on.click={sound.toggle()}
    >
      <Icon name={if sound.is_on { icons.volume_2 } else { icons.volume_x }}/>
    </button>
    <button class="ghost icon" aria-label="Help" data-tip="Help" on.click={@is_helping = true}>
      <Icon name={icons.circle_question_mark}/>
    </button>
  </header>
  if @is_helping { <Help on.close={@is_helping = false}/> }
  if @is_browsing { <Gallery on.close={@is_browsing = false}/> }
}

view Panel() {
  <aside>
    if game.is_link_damaged {
      <p class="alert warning" role="alert">
        "That link is damaged, so here is the first slab instead."
      </p>
    }
    <hgroup>
      <h2>{game.venue.title()}</h2>
      <p>{game.venue.caption()}</p>
    </hgroup>
    if game.show is some(show) and game.rehearsal.award() is some(award) {
      <Program show={show} award={award} is_hinted={game.rehearsal.is_hinted}/>
      <Onward/>
    } else {
      if game.is_in_mud {
        <Studio/>
      } else {
        <Tally/>
        <Advice/>
      }
      <Controls/>
      <Instructions/>
    }
    if game.venue.mirrored() is some(image) {
      <div class="this-slab">
        // Drawn afresh, it loses the focus, so a Space too many can't end the performance.
        <Mirror key={game.show is none} image={image}/>
        if game.venue is not :exhibit(_) { <Share/> }
      </div>
    }
  </aside>
}
