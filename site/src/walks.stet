// The unfinished walk on each slab, which the tab keeps.
//
// Each has a key of its own, and not a place in a slot, so that a save that fails can be taken out
// without harming the others.
import json { Json }

import ./gait { Move }
import ./link
import ./rehearsal { Rehearsal }
import ./run { Run }
import ./venue { Venue }

// These are saved together, so that the steps can never come back without their hint.
pub data Saved { moves: List<Move>, is_hinted: Bool }
Saved is Json

// The key spells out the whole slab, so no walk can come back on another. An exhibit is told from
// a link to the same dance, where the walk would have kept no stars. A link doesn't say which foot
// is first, so a mirror image has to be told from the slab that's spelled the same.
fn key_for(venue: Venue, slab: Run) -> Text {
  kind = match venue {
    :exhibit(_) => "exhibit"
    :find(_) => "find"
    :mirrored_exhibit(_) => "mirrored-exhibit"
    :mirrored_find(_) => "mirrored-find"
    :mud => "mud"  // Nothing is saved under this, since mud.stet keeps the mud's dance.
  }

  "{kind}-walk/{link.encode(slab)}"
}

// A walk on a mirror image is never saved over the first slab's, nor does it forget that.
pub proof fn mirror_has_its_own_key(first: Venue, image: Venue, slab: Run, other: Run) {
  require first.mirrored() == some(image)
  claim key_for(first, slab) != key_for(image, other)
}

pub fn kept(venue: Venue) -> Saved { saved_under(key_for(venue, venue.slab())) }

fn saved_under(key: Str) -> Saved {
  text = Storage.get(:session, key) else "[]"

  // Before there were hints, a walk was saved as just its moves.
  json.try_decode<Saved>(text)
    else Saved { moves: json.try_decode<List<Move>>(text) else [], is_hinted: false }
}

// Forgets the walk if it's at its end, or at its start and unhinted.
pub fn keep(venue: Venue, rehearsal: Rehearsal) {
  attempt = rehearsal.landed
  key = key_for(venue, attempt.slab)
  saved = Saved { moves: attempt.walk.moves(), is_hinted: rehearsal.is_hinted }

  // Just coming back to a walk mustn't lose it to a full storage.
  if saved == saved_under(key) { return }

  is_half_done = (not attempt.walk.is_empty() or rehearsal.is_hinted) and not attempt.is_matched()
  if is_half_done and Storage.set(:session, key, json.encode(saved)) { return }

  // If there was no room, the save before it has to go too, since that isn't the walk that's left.
  _ = Storage.set(:session, key, none)
}
