// The most stars that the player has earned on each exhibit, which the browser keeps.
import json { Json }
import storage

import ./collection { Exhibit }
import ./rehearsal { Award }

data Progress { stars: Map<Text, Int> = Map() }
Progress is Json

live saved = storage.slot("progress", Progress {})

pub fn stars(exhibit: Exhibit) -> Int { (@saved.value.stars.get(exhibit.name) else 0).clamp(0, 3) }

pub fn record(exhibit: Exhibit, award: Award) {
  @saved.change(it => it.stars[exhibit.name] = max(award.stars, it.stars.get(exhibit.name) else 0))
}
