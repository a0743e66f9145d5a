// The ways to get to another slab.
import icons { Icon }
import router
import widgets/dialog

import ./collection { Exhibit }
import ./drawing { curve, placed_on }
import ./gait { slab_height, slab_width }
import ./game
import ./layering { drawing_order }
import ./prints { foot_shape }
import ./progress
import ./quarry
import ./run { Run }
import ./venue { Venue }

fn dig() {
  router.push(Venue.find(quarry.dig(Random.below(1_000_000_000))).address())
}

pub view Gallery(on.close) {
  <dialog.Dialog class="gallery" aria-label="The collection" on.close={on.close()}>
    <h2>"The collection"</h2>
    <nav aria-label="Slabs">
      for exhibit in Exhibit.all {
        stars = progress.stars(exhibit)
        <a
          href={Venue.exhibit(exhibit).address()}
          class.current={game.venue == :exhibit(exhibit)}
          on.click={on.close()}
        >
          <Thumbnail slab={exhibit.slab()} is_matched={stars > 0}/>
          <span>{exhibit.title}</span>
          <span class="stars" role="img" aria-label="{stars} of 3 stars">
            {"★".repeat(stars) + "☆".repeat(3 - stars)}
          </span>
        </a>
      }
    </nav>
    <div class="row">
      <button
        on.click={
          dig()
          on.close()
        }
      >
        <Icon name={icons.pickaxe}/>"Dig up a new slab"
      </button>
      <button class="ghost end" on.click={on.close()}>"Close"</button>
    </div>
  </dialog.Dialog>
}

view Thumbnail(slab: Run, is_matched: Bool) {
  <svg
    class="thumbnail"
    class.matched={is_matched}
    viewBox="0 0 {slab_width} {slab_height}"
    aria-hidden="true"
  >
    if is_matched {
      <path
        class="route"
        d={curve(slab.steps.map(step => step.from.place().point) + [slab.end().place().point])}
      />
    }
    for i in drawing_order(slab.prints()) {
      print = slab.steps[i].print
      <path
        class="mark {print.side.name}"
        d={foot_shape}
        transform="{placed_on(print.side, print.place())} scale(1.4)"
      />
    }
  </svg>
}

pub view Onward() {
  if game.venue is :exhibit(exhibit) and exhibit.next() is some(next) {
    <a class="button primary" href={Venue.exhibit(next).address()}>
      "Next slab"<Icon name={icons.arrow_right}/>
    </a>
  } else {
    <button class="primary" on.click={dig()}>
      <Icon name={icons.pickaxe}/>"Dig up another slab"
    </button>
  }
}

pub view Mirror(image: Venue) {
  <button on.click={router.push(image.address())}>
    <Icon name={icons.flip_vertical_2}/>"Mirror"
  </button>
}
