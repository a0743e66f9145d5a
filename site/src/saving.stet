// When play is saved, and how it comes back. The tasks here follow the game, so nothing that
// changes it has to remember to save. walks.stet and mud.stet have what's stored.
import ./game
import ./mud
import ./rehearsal { Rehearsal }
import ./venue { Venue }
import ./walks

pub fn as_it_was_left(venue: Venue) -> Rehearsal {
  slab = venue.slab()
  if slab.is_mud() { return Rehearsal.in_mud(slab.start, mud.kept()) }
  saved = walks.kept(venue)
  Rehearsal.resumed(slab, saved.moves, is_hinted: saved.is_hinted)
}

// On stone only the landed steps are kept, since leaving calls off the others.
task keep_the_walk {
  restart on game.rehearsal.landed, game.rehearsal.is_hinted

  if not game.is_in_mud { walks.keep(game.venue, game.rehearsal) }
}

// In the mud a step is part of the dance as soon as it's asked for.
task keep_the_mud {
  restart on game.rehearsal.planned

  if game.is_in_mud { mud.keep(game.rehearsal.planned.walk.moves()) }
}
