// Where the piles' numbers stand. Piles can be 11 cm apart, and a number is much wider than that.
import ./gait { Print, slab_height, slab_width }

pub data Spot { x: Int, y: Int }

// How many centimeters a number takes up, along the slab's x and y. With any more, `nearest_free`
// would have too few spots to be sure of one.
type Extent = Int where 1 <= it <= 70
pub data Room { x: Extent, y: Extent }

// The size of a number's font, in centimeters. It's limited so that its room is an Extent.
pub type FontSize = Int where 1 <= it <= 38

// The room that three figures of that size need.
pub fn room_for(size: FontSize, is_turned: Bool) -> Room {
  claim never panics

  (along, across) = (size * 18 / 10, size * 13 / 10)
  if is_turned { Room { x: across, y: along } } else { Room { x: along, y: across } }
}

// A spot for the number of each of these prints, which is on the print unless that's taken.
pub fn spots_for(homes: [Print], room: Room) -> List<Spot> {
  claim result.size == homes.size
  claim every later in 0..result.size {
    every earlier in 0..later {
      (result[later].x - result[earlier].x).abs() >= room.x
        or (result[later].y - result[earlier].y).abs() >= room.y
    }
  }

  var spots = homes.map(print => Spot { x: print.x, y: print.y })
  for i in 0..homes.size {
    // One that has to move keeps clear of the piles that are still to come, too.
    if not is_free(spots[i], spots[..i], room) { spots[i] = nearest_free(spots[i], spots, room) }
  }

  spots
}

fn is_free(spot: Spot, taken: [Spot], room: Room) -> Bool {
  taken.all(other => (spot.x - other.x).abs() >= room.x or (spot.y - other.y).abs() >= room.y)
}

// It looks in a grid of at least 140 spots. A slab has at most 20 piles, and each blocks at most 4.
fn nearest_free(home: Spot, taken: [Spot], room: Room) -> Spot {
  claim is_free(result, taken, room)

  var grid = List<Spot>()
  for x in lines_through(home.x, room.x, slab_width) {
    for y in lines_through(home.y, room.y, slab_height) { grid.push(Spot { x, y }) }
  }

  free = grid.filter(spot => is_free(spot, taken, room))
  free.min_by(spot => (spot.x - home.x).pow(2) + (spot.y - home.y).pow(2))
    else panic("no room for a number")
}

// The places that are whole gaps from `at`, and half a gap or more from either edge.
fn lines_through(at: Int, gap: Extent, length: Int) -> List<Int> {
  first = gap / 2 + (at - gap / 2).floor_mod(gap)
  List.filled_by((length - gap / 2 - first) / gap + 1, i => first + i * gap)
}
