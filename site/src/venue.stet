// What the page's address asks for.
import ./collection { Exhibit }
import ./gait { Pose }
import ./link
import ./run { Run }

pub type Venue = exhibit(Exhibit) | find(Run) | mud

const edge_of_the_mud = Pose { x: 300, y: 390, heading: 0 }

// Reads the value of `?slab=`, which is "mud", an exhibit's name or a whole dance.
pub fn Venue.read(name: Str) -> Venue? {
  if name == "mud" { return Venue.mud }
  if Exhibit.from_name(name) is some(exhibit) { return Venue.exhibit(exhibit) }
  Venue.find(try link.decode(name))
}

pub fn Venue.slab(self) -> Run {
  match self {
    :exhibit(exhibit) => exhibit.slab()
    :find(slab) => slab
    :mud => Run(edge_of_the_mud)
  }
}

pub fn Venue.title(self) -> Text {
  match self {
    :exhibit(exhibit) => exhibit.title
    :find(_) => "A New Find"
    :mud => "Wet Mud"
  }
}

pub fn Venue.caption(self) -> Text {
  match self {
    :exhibit(exhibit) => exhibit.caption
    :find(_) => "No museum has this slab, and nobody has written down its dance."
    :mud => "Dance as you like. Then turn your prints to stone, for a friend to puzzle over."
  }
}
