// The unfinished walk on each slab, which the tab keeps.
//
// Each has a key of its own, and not a place in a slot, so that a save that fails can be taken out
// without harming the others.
import json

import ./attempt { Attempt }
import ./gait { Move }
import ./link
import ./run { Run }
import ./venue { Venue }

// The key spells out the whole slab, so no walk can come back on another. An exhibit is told from
// a link to the same dance, where the walk would have kept no stars.
fn key_for(venue: Venue, slab: Run) -> Text {
  "{if venue is :exhibit(_) { "exhibit" } else { "find" }}-walk/{link.encode(slab)}"
}

pub fn kept(venue: Venue) -> List<Move> {
  saved = Storage.get(:session, key_for(venue, venue.slab())) else return []
  json.try_decode<List<Move>>(saved) else []
}

// Forgets the walk if it's at its start or its end. Mud has no prints, so it counts as matched.
pub fn keep(venue: Venue, attempt: Attempt) {
  key = key_for(venue, attempt.slab)
  is_half_done = not attempt.walk.is_empty() and not attempt.is_matched()
  if is_half_done and Storage.set(:session, key, json.encode(attempt.walk.moves())) { return }

  // If there was no room, the save before it has to go too, since that isn't the walk that's left.
  _ = Storage.set(:session, key, none)
}
