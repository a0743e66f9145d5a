// What the page's address asks for.
import ./collection { Exhibit }
import ./gait { Pose }
import ./link
import ./run { Run, mirroring_twice_gives_it_back }

// A mirror image holds the first slab, and is flipped only when it's laid out.
pub type Venue = exhibit(Exhibit) | find(Run) | mirrored_exhibit(Exhibit) | mirrored_find(Run) | mud

const edge_of_the_mud = Pose { x: 300, y: 390, heading: 0 }

const mirror_prefix = "mirrored-"

// The page's address names its venue by this parameter. An Href has to have that written out.
pub const parameter = "slab"
pub fn Venue.address(self) -> Href { "?slab={@name()}" }

// Reads the parameter's value, which is "mud", an exhibit's name or a whole dance. The last two
// can have the mirror's prefix.
pub fn Venue.read(name: Str) -> Venue? {
  first = name.strip_prefix(mirror_prefix) else return read_plain(name)
  (try read_plain(first)).mirrored()
}

fn read_plain(name: Str) -> Venue? {
  if name == "mud" { return Venue.mud }
  if Exhibit.from_name(name) is some(exhibit) { return Venue.exhibit(exhibit) }
  Venue.find(try link.decode(name))
}

pub fn Venue.name(self) -> Text {
  match self {
    :exhibit(exhibit) => exhibit.name
    :find(slab) => link.encode(slab)
    :mirrored_exhibit(exhibit) => mirror_prefix + exhibit.name
    :mirrored_find(slab) => mirror_prefix + link.encode(slab)
    :mud => "mud"
  }
}

pub fn Venue.mirrored(self) -> Venue? {
  claim (result is none) == (self == :mud)

  match self {
    :exhibit(exhibit) => Venue.mirrored_exhibit(exhibit)
    :find(slab) => Venue.mirrored_find(slab)
    :mirrored_exhibit(exhibit) => Venue.exhibit(exhibit)
    :mirrored_find(slab) => Venue.find(slab)
    :mud => none
  }
}

pub fn Venue.slab(self) -> Run {
  match self {
    :exhibit(exhibit) => exhibit.slab()
    :find(slab) => slab
    :mirrored_exhibit(exhibit) => exhibit.slab().mirrored()
    :mirrored_find(slab) => slab.mirrored()
    :mud => Run(edge_of_the_mud)
  }
}

pub fn Venue.title(self) -> Text {
  match self {
    :exhibit(exhibit) => exhibit.title
    :find(_) => "A New Find"
    :mirrored_exhibit(exhibit) => "{exhibit.title}, mirrored"
    :mirrored_find(_) => "A New Find, mirrored"
    :mud => "Wet Mud"
  }
}

pub fn Venue.caption(self) -> Text {
  match self {
    :exhibit(exhibit) => exhibit.caption
    :find(_) => "No museum has this slab, and nobody has written down its dance."
    :mirrored_exhibit(_) | :mirrored_find(_) => "The same dance, on the other side."
    :mud => "Dance as you like. Then turn your prints to stone, for a friend to puzzle over."
  }
}

// Either way through the mirror, the slab is flipped, and going back gives the very same one. Only
// one of the two can be an exhibit, which is all that the collection keeps stars for.
pub proof fn there_and_back(first: Venue, image: Venue) {
  require first.mirrored() == some(image)
  claim image.slab() == first.slab().mirrored()
  claim image.mirrored() == some(first)
  claim not (first is :exhibit(_) and image is :exhibit(_))

  mirroring_twice_gives_it_back(image.slab())
}

// Mirror goes by way of the address, which loses nothing.
pub proof fn name_reads_back(name: Str, venue: Venue) {
  require Venue.read(name) == some(venue)
  claim Venue.read(venue.name()) == some(venue)
  claim if venue.mirrored() is some(image) { Venue.read(image.name()) == some(image) }

  if venue is :find(slab) | :mirrored_find(slab) { link.gives_back_its_slab(slab) }
}
