// Looks for a way on: a run of steps that matches the slab, with no further stray.
//
// It takes the dark prints in the dance's order, and puts each foot as near the middle of its print
// as it can. Each step depends only on where the walk stands and on what's lit, so whoever takes
// the first step of a way finds the rest of it again, with nothing to remember.
import ./aiming { best_move }
import ./attempt { Attempt }
import ./gait { Move, Pose, Print }
import ./matching { choose }
import ./run { Run }

// The next step of a way on, with the position of the print that it lights.
pub data Lead { fossil: Int, move: Move }

pub type Hint = onward(Lead) | back(steps: Int)

// Keeping the toes true is best on most slabs. At the slowest pace, a walk that has got ahead of
// its prints has to weave to lose ground, and that takes a freer angle.
const true_toes = 2.0
const free_toes = 0.25

// A step onward if it finds a way, or else the fewest steps back to where it finds one.
pub fn hint_for(attempt: Attempt) -> Hint {
  require not attempt.is_matched()

  taken = attempt.claimed.size
  for steps in 0..=taken {
    lead = lead_after(attempt, taken - steps) else continue
    return if steps == 0 { Hint.onward(lead) } else { Hint.back(steps) }
  }

  panic("the recorded dance is a way on from the start")
}

// How a way on begins, from where the walk stood after `count` of its steps.
fn lead_after(attempt: Attempt, count: Int) -> Lead? {
  from = if count == 0 { attempt.walk.start } else { attempt.walk.steps[count - 1].to }
  lit = attempt.claimed[..count].filter(fossil => fossil is not none)
  if leads_on(attempt.slab, from, lit, true_toes) {
    next_lead(attempt.slab, from, lit, true_toes)
  } else if leads_on(attempt.slab, from, lit, free_toes) {
    next_lead(attempt.slab, from, lit, free_toes)
  } else {
    none
  }
}

// Whether one lead after another lights every print.
fn leads_on(slab: Run, from: Pose, lit: [Int?], toe_weight: F64) -> Bool {
  if lit.size >= slab.steps.size { return true }
  lead = next_lead(slab, from, lit, toe_weight) else return false
  leads_on(slab, from.after(lead.move), lit + [some(lead.fossil)], toe_weight)
}

// The step into the dance's first dark print, which is the dancer's own from where the dancer
// stood.
fn next_lead(slab: Run, from: Pose, lit: [Int?], toe_weight: F64) -> Lead? {
  for fossil, step in slab.steps {
    if lit.has(some(fossil)) { continue }
    if from == step.from { return Lead { fossil, move: step.move } }
    return Lead { fossil, move: try best_move(from, slab.prints(), lit, fossil, toe_weight) }
  }

  none
}
