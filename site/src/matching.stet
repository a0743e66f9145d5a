// Which fossil print a footfall claims.
import ./gait { Degrees, Print }

// How many centimeters and degrees a foot may be out by, and still fit a print.
pub const reach = 22
pub const twist = 30

// The claims measure with this, and never with `squared_distance`, so one slip can't change both.
pub spec fn separation(a: Print, b: Print) -> Int {
  across = b.x - a.x
  down = b.y - a.y
  across * across + down * down
}

pub fn squared_distance(a: Print, b: Print) -> Int {
  claim result == separation(a, b)
  claim result >= 0 and (result == 0) == (a.x == b.x and a.y == b.y)

  (a.x - b.x) * (a.x - b.x) + (a.y - b.y) * (a.y - b.y)
}

fn angle_gap(a: Degrees, b: Degrees) -> Int {
  claim 0 <= result <= 180
  claim (a + result) % 360 == b or (b + result) % 360 == a

  gap = (a - b).abs()
  min(gap, 360 - gap)
}

pub fn is_over(foot: Print, fossil: Print) -> Bool {
  squared_distance(foot, fossil) <= reach * reach
}

pub fn fits(foot: Print, fossil: Print) -> Bool {
  spec across = foot.x - fossil.x
  spec down = foot.y - fossil.y
  spec turned = (foot.angle - fossil.angle + 360) % 360
  claim result
    == (foot.side == fossil.side
      and across * across + down * down <= 22 * 22
      and (turned <= 30 or turned >= 330))

  foot.side == fossil.side
    and is_over(foot, fossil)
    and angle_gap(foot.angle, fossil.angle) <= twist
}

// The position of the nearest fossil that fits and hasn't been claimed. A tie goes to the earlier.
pub fn choose(foot: Print, fossils: [Print], claimed: [Int?]) -> Int? {
  claim (result is none)
    == every i in 0..fossils.size { claimed.has(some(i)) or not fits(foot, fossils[i]) }
  claim if result is some(chosen) {
    0 <= chosen < fossils.size and fits(foot, fossils[chosen]) and not claimed.has(some(chosen))
  }

  claim if result is some(chosen) {
    every i in 0..fossils.size {
      if fits(foot, fossils[i]) and not claimed.has(some(i)) {
        separation(foot, fossils[chosen]) < separation(foot, fossils[i])
          or (separation(foot, fossils[chosen]) == separation(foot, fossils[i]) and chosen <= i)
      }
    }
  }

  var nearest: Int? = none
  for i, fossil in fossils {
    if claimed.has(some(i)) or not fits(foot, fossil) { continue }
    if nearest is some(best)
        and squared_distance(foot, fossils[best]) <= squared_distance(foot, fossil) {
      continue
    }

    nearest = i
  }

  nearest
}
