import ./attempt { retrace }
import ./link

test "a slab from the quarry is readable, can be matched, and fits in a link" {
  seed = each(0..200)
  slab = dig(seed)
  expect 16 <= slab.steps.size <= 24 and flaws(slab) == 0
  expect 120 <= slab.start.x <= 980 and 120 <= slab.start.y <= 660
  expect retrace(slab).is_matched()
  expect link.decode(link.encode(slab)) == slab
  expect slab != dig(seed + 1)
}
