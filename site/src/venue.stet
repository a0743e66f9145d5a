// What the page's address asks for.
import ./collection { Exhibit }
import ./link
import ./run { Run }

pub type Venue = exhibit(Exhibit) | find(Run)

// Reads the value of `?slab=`, which is an exhibit's name or a whole dance.
pub fn Venue.read(name: Str) -> Venue? {
  if Exhibit.from_name(name) is some(exhibit) { return Venue.exhibit(exhibit) }
  Venue.find(try link.decode(name))
}

pub fn Venue.slab(self) -> Run {
  match self {
    :exhibit(exhibit) => exhibit.slab()
    :find(slab) => slab
  }
}

pub fn Venue.title(self) -> Text {
  match self {
    :exhibit(exhibit) => exhibit.title
    :find(_) => "A New Find"
  }
}

pub fn Venue.caption(self) -> Text {
  match self {
    :exhibit(exhibit) => exhibit.caption
    :find(_) => "No museum has this slab, and nobody has written down its dance."
  }
}
