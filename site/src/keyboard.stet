// The keys that steer.
import widgets/shortcuts { Command }

import ./aim
import ./game
import ./steering { Nudge }

pub type Order = nudge(Nudge) | step_back | start_over | hint

pub const commands: List<Command<Order>> = [
  Command { id: :nudge(:faster), label: "Faster", keys: "up" },
  Command { id: :nudge(:slower), label: "Slower", keys: "down" },
  Command { id: :nudge(:left), label: "Turn left", keys: "left" },
  Command { id: :nudge(:right), label: "Turn right", keys: "right" },
  Command { id: :step_back, label: "Step back", keys: "z" },
  Command { id: :start_over, label: "Start over", keys: "r" },
  Command { id: :hint, label: "Hint", keys: "h" },
]

var listener = shortcuts.Listener()
var is_space_for_walking = false

// During a walk, Space steps wherever the focus is. Otherwise it would press the last button that
// was clicked, which might be "Start over". Enter still presses buttons.
pub fn press(event: KeyEvent) {
  // A Space that's still held from the last step mustn't scroll the performance away.
  if event.key == " " and (game.show is none or event.repeat) {
    event.prevent_default()
    @is_space_for_walking = true
    if not event.repeat { game.hold(:space_bar) }
    return
  }

  usable = commands.filter(command => game.show is none or command.id == :start_over)
  order = @listener.press(event, usable) else return
  match order {
    :nudge(way) => aim.nudge(way)
    :start_over => game.start_over()

    // A slab can be walked again, but what a held key took out of the mud would be gone for good.
    :step_back => if not (game.is_in_mud and event.repeat) { game.step_back() }

    // A key that's held a little too long has still only asked once.
    :hint => if not event.repeat { game.ask_for_hint() }
  }
}

pub fn release(event: KeyEvent) {
  if event.key != " " { return }

  // A question may have come up while it was held, and letting go would press that one's button.
  if @is_space_for_walking { event.prevent_default() }
  @is_space_for_walking = false
  game.let_go(:space_bar)
}
