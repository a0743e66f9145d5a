// Tells the player what a footfall would do, before it's made.
import ./attempt { Attempt }
import ./gait { Print }
import ./matching { choose, is_over }

pub table Verdict | advice: Str {
  fit             | "That fits. Take the step."
  wrong_angle     | "The toes point the wrong way for that print."
  wrong_foot      | "That print belongs to the other foot."
  already_lit     | "That print is already lit."
  bare_stone      | "Steer the dotted outline onto a print of its color."
}

pub fn judge(attempt: Attempt, foot: Print) -> Verdict {
  claim (result == :fit) == (choose(foot, attempt.slab.prints(), attempt.claimed) is not none)

  fossils = attempt.slab.prints()
  if choose(foot, fossils, attempt.claimed) is not none { return :fit }

  under = List.filled_by(fossils.size, i => i).filter(i => is_over(foot, fossils[i]))
  dark = under.filter(i => not attempt.is_lit(i))
  if dark.any(i => fossils[i].side == foot.side) { return :wrong_angle }
  if not dark.is_empty() { return :wrong_foot }
  if under.is_empty() { :bare_stone } else { :already_lit }
}
