// The dance in the wet mud, which the browser keeps.
import storage

import ./gait { Move }

// Each tab has its own, so that one can't wipe another's. A new tab begins with the latest.
live own = storage.slot<List<Move>?>("mud", none, area: :session)
live latest = storage.slot("latest-mud", List<Move>())

pub fn kept() -> List<Move> { @own.value else @latest.value }

// Just looking at an old dance doesn't make it the latest.
pub fn keep(take moves: List<Move>) {
  if moves != kept() { @latest.set(moves) }
  @own.set(moves)
}
