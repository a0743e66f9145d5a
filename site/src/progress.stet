// The most stars that the player has earned on each exhibit, which the browser keeps.
import json { Json }
import storage

import ./collection { Exhibit }
import ./rehearsal { Award }

data Progress { stars: Map<Text, Int> = Map() }
Progress is Json

// The saved text may have been edited by hand, so it can hold any number.
fn Progress.best(self, exhibit: Exhibit) -> Int {
  claim 0 <= result <= 3

  (@stars.get(exhibit.name) else 0).clamp(0, 3)
}

fn Progress.record(edit self, exhibit: Exhibit, award: Award) {
  claim @best(exhibit) == max((old self).best(exhibit), award.stars)
  claim every other: Exhibit { other == exhibit or @best(other) == (old self).best(other) }

  @stars[exhibit.name] = max(award.stars, @stars.get(exhibit.name) else 0)
}

live saved = storage.slot("progress", Progress {})

pub fn stars(exhibit: Exhibit) -> Int { @saved.value.best(exhibit) }
pub fn record(exhibit: Exhibit, award: Award) { @saved.change(it => it.record(exhibit, award)) }
