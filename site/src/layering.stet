// The order that a slab's prints are drawn in. It goes only by how they lie, so that the way they
// overlap gives no hint of the dance.
import ./attempt { Attempt }
import ./gait { Print }

// Prints go from left to right, and then from top to bottom. No two that differ share a rank.
fn rank(print: Print) -> Int {
  ((print.x * 1000 + print.y) * 360 + print.angle) * 2 + Int(print.side)
}

// The prints' positions in the list, from the first to be drawn to the last.
pub fn drawing_order(prints: [Print]) -> List<Int> {
  claim is_permutation(result, range_list(0, prints.size))
  claim every at in result { 0 <= at < prints.size }
  claim every later in 0..result.size {
    every earlier in 0..later { lies_under(prints[result[earlier]], prints[result[later]]) }
  }

  List.filled_by(prints.size, i => i).sorted_by(i => rank(prints[i]))
}

// The order during a walk. A lit print never covers a dark one, which the player has yet to find.
pub fn layers(attempt: Attempt) -> List<Int> {
  spec steps = attempt.slab.steps
  claim is_permutation(result, range_list(0, steps.size))
  claim every at in result { 0 <= at < steps.size }
  claim every later in 0..result.size {
    every earlier in 0..later {
      if attempt.is_lit(result[earlier]) == attempt.is_lit(result[later]) {
        lies_under(steps[result[earlier]].print, steps[result[later]].print)
      } else {
        attempt.is_lit(result[earlier])
      }
    }
  }

  order = drawing_order(attempt.slab.prints())
  order.filter(i => attempt.is_lit(i)) + order.filter(i => not attempt.is_lit(i))
}

spec fn lies_under(a: Print, b: Print) -> Bool {
  if a.x != b.x { return a.x < b.x }
  if a.y != b.y { return a.y < b.y }
  if a.angle != b.angle { return a.angle < b.angle }
  a.side == :left or b.side == :right
}

// Nothing is left for the dance to decide, unless two prints look just the same.
pub proof fn only_twins_tie(a: Print, b: Print) {
  claim (lies_under(a, b) and lies_under(b, a)) == (a == b)
}
