// Tells the player what a footfall would do, before it's made.
import ./aiming { best_move }
import ./attempt { Attempt }
import ./gait { Move, Print }
import ./matching { choose, is_over, separation }

pub table Verdict | advice: Str {
  fit             | "That fits. Take the step."
  wrong_angle     | "The toes point the wrong way for that print."
  wrong_foot      | "That print belongs to the other foot."
  already_lit     | "That print is already lit."
  bare_stone      | "Steer the dotted outline onto a print of its color."
}

pub fn judge(attempt: Attempt, foot: Print) -> Verdict {
  claim (result == :fit) == (choose(foot, attempt.slab.prints(), attempt.claimed) is not none)
  claim (result == :bare_stone)
    == every step in attempt.slab.steps { separation(foot, step.print) > 22 * 22 }
  claim (result == :fit or result == :wrong_angle) == any i in 0..attempt.slab.steps.size {
    is_dark_under(attempt, foot, i) and attempt.slab.steps[i].print.side == foot.side
  }

  claim (result == :bare_stone or result == :already_lit)
    == every i in 0..attempt.slab.steps.size { not is_dark_under(attempt, foot, i) }

  fossils = attempt.slab.prints()
  if choose(foot, fossils, attempt.claimed) is not none { return :fit }

  under = List.filled_by(fossils.size, i => i).filter(i => is_over(foot, fossils[i]))
  dark = under.filter(i => not attempt.is_lit(i))
  if dark.any(i => fossils[i].side == foot.side) { return :wrong_angle }
  if not dark.is_empty() { return :wrong_foot }
  if under.is_empty() { :bare_stone } else { :already_lit }
}

spec fn is_dark_under(attempt: Attempt, foot: Print, fossil: Int) -> Bool {
  separation(foot, attempt.slab.steps[fossil].print) <= 22 * 22 and not attempt.is_lit(fossil)
}

// Whether any pace and turn at all would light a print with the next step.
pub fn is_any_in_reach(attempt: Attempt) -> Bool {
  claim if result {
    any move: Move {
      choose(attempt.walk.end().footfall(move), attempt.slab.prints(), attempt.claimed) is not none
    }
  }

  fossils = attempt.slab.prints()
  for i in 0..fossils.size {
    if attempt.is_lit(i) { continue }
    if best_move(attempt.walk.end(), fossils, attempt.claimed, i, 1.0) is not none { return true }
  }

  false
}

// The page never calls the function below. It plays out a rule, so that it can be claimed.

// The coach says "That fits" just when the step would light a print.
pub fn advice_comes_true(attempt: Attempt, move: Move) -> Bool {
  claim result

  var after = copy attempt
  after.step(move)
  has_lit = after.claimed[attempt.claimed.size] is not none
  has_lit == (judge(attempt, attempt.walk.end().footfall(move)) == :fit)
}
