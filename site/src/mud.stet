// The dance in the wet mud, which the browser keeps until the dancer agrees to wipe it.
import storage
import widgets/dialog

import ./gait { Move }

// Each tab has its own, so that one can't wipe another's. A new tab begins with the latest.
live own = storage.slot<List<Move>?>("mud", none, area: :session)
live latest = storage.slot("latest-mud", List<Move>())

pub fn kept() -> List<Move> { @own.value else @latest.value }

// Just looking at an old dance doesn't make it the latest.
pub fn keep(take moves: List<Move>) {
  if moves != kept() { @latest.set(moves) }
  @own.set(moves)
}

// Returns whether the dancer agrees to lose these steps.
pub fn ask_to_wipe(steps: Int) -> Bool {
  await dialog.confirm(
    "Start over?",
    detail: "Your dance of {steps.with_noun("step", "steps")} would be gone for good.",
    accept: "Wipe the mud",
    decline: "Keep the dance",
    is_destructive: true,
  )
}
