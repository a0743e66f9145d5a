// Prints that lie so close that they hide each other.
import ./gait { Print }
import ./layering { drawing_order }
import ./matching { separation, squared_distance }

// Two prints are in one pile if their middles are at most this many centimeters apart.
pub const pile_reach = 10

// Sorts the prints into piles, of which a lone print is one too. They're taken in the order that
// they're drawn in, so the piles give no hint of the dance.
pub fn piles(prints: [Print]) -> List<List<Print>> {
  claim is_permutation(result.flat_map(pile => pile), prints)
  claim every pile in result { is_chain(pile) }
  claim every later in 0..result.size {
    every earlier in 0..later { are_apart(result[earlier], result[later]) }
  }

  var loose = drawing_order(prints).map(i => prints[i]), found = List<List<Print>>()
  while not loose.is_empty() {
    invariant is_permutation(found.flat_map(pile => pile) + loose, prints)
    invariant every pile in found { are_apart(pile, loose) }

    found.push(take_pile(edit loose))
  }

  found
}

// Takes out the first print, and all that a chain joins to it.
fn take_pile(edit loose: List<Print>) -> List<Print> {
  require not loose.is_empty()
  claim is_permutation(result + loose, old loose)
  claim is_chain(result) and are_apart(result, loose)

  var pile: List<Print> = [loose.remove(0)]
  while loose.find_where(print => touches(pile, print)) is some(at) { pile.push(loose.remove(at)) }
  pile
}

fn touches(pile: [Print], print: Print) -> Bool {
  pile.any(member => squared_distance(member, print) <= pile_reach * pile_reach)
}

// Each print after the first is near one before it, so a chain joins any two.
spec fn is_chain(pile: [Print]) -> Bool {
  pile.size > 0 and every later in 1..pile.size {
    any earlier in 0..later { separation(pile[earlier], pile[later]) <= 10 * 10 }
  }
}

spec fn are_apart(one: [Print], other: [Print]) -> Bool {
  every a in one {
    every b in other { separation(a, b) > 10 * 10 }
  }
}

// The print that's nearest to the pile's center. The center itself could be bare, as a ring's is.
pub fn middle(pile: [Print]) -> Print {
  pile.min_by(print => pile.sum(other => squared_distance(print, other)))
    else panic("a pile has a print")
}
