// Making a slab of your own, and sending it to a friend.
import browser
import icons { Icon }
import router
import widgets/toasts

import ./game
import ./link { fewest_steps, most_steps }
import ./venue { Venue }

pub view Studio() {
  live walk = game.rehearsal.planned.walk

  <p role="status">
    "{@walk.steps.size.with_noun("step", "steps")} so far. "
    if @walk.steps.size < fewest_steps {
      "A dance needs at least {fewest_steps}."
    } else if @walk.steps.size < most_steps {
      "There's room for {most_steps - @walk.steps.size} more."
    } else {
      "The mud is full."
    }
  </p>
  <button
    disabled={@walk.steps.size < fewest_steps}
    on.click={router.push(Venue.find(@walk).address())}
  >
    <Icon name={icons.hourglass}/>"Turn it to stone"
  </button>
}

action copy_link() {
  skip if running

  if await Clipboard.write(window.location.href) {
    toasts.show("Link copied. Whoever opens it gets this slab.", kind: :success)
  } else {
    toasts.show("The link couldn't be copied. Copy this page's address instead.", kind: :error)
  }
}

pub view Share() {
  <button on.click={copy_link()}><Icon name={icons.link}/>"Copy a link to this slab"</button>
}
