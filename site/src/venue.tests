import ./gait { Degrees, HipX, HipY, Move }

type Dance = List<Move> where 4 <= it.size <= 40

fn through_the_mirror(venue: Venue) -> Venue {
  Venue.read((venue.mirrored() else panic("no mirror image")).name()) else panic("a damaged link")
}

test "an exhibit's mirror image has an address, which leads back to the exhibit" {
  exhibit = each(Exhibit.all)
  mirror = through_the_mirror(:exhibit(exhibit))
  expect mirror.name() == "mirrored-{exhibit.name}" and mirror.slab() == exhibit.slab().mirrored()
  expect mirror.title() == "{exhibit.title}, mirrored"
  expect through_the_mirror(mirror) == :exhibit(exhibit)
}

test "so has any find's" (x: HipX, y: HipY, heading: Degrees, dance: Dance) {
  slab = Run.record(Pose { x, y, heading }, dance)
  mirror = through_the_mirror(:find(slab))
  expect mirror.title() == "A New Find, mirrored" and mirror.slab() == slab.mirrored()
  expect through_the_mirror(mirror) == :find(slab)
}

test "no address mirrors the mud, a damaged link or a mirror image" {
  expect Venue.mud.mirrored() is none
  expect Venue.read("mirrored-" + each("mud", "", "012c01", "mirrored-dash")) is none
}
