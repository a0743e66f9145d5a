// Looks for a way on: a run of steps that matches the slab, with no further stray.
//
// It takes the dark prints in the dance's order, and puts each foot as near the middle of its print
// as it can. Each step depends only on where the walk stands and on what's lit, so whoever takes
// the first step of a way finds the rest of it again, with nothing to remember.
import ./aiming { best_move }
import ./attempt { Attempt, claims_its_own, faithful_steps_light_their_own }
import ./gait { Move, Pose, Print }
import ./matching { choose, fits }
import ./run { Run, step_is_settled }

// The next step of a way on, with the position of the print that it lights.
pub data Lead { fossil: Int, move: Move }

pub type Hint = onward(Lead) | back(steps: Int)

// Keeping the toes true is best on most slabs. At the slowest pace, a walk that has got ahead of
// its prints has to weave to lose ground, and that takes a freer angle.
const true_toes = 2.0
const free_toes = 0.25

// A step onward if it finds a way, or else the fewest steps back to where it finds one.
pub fn hint_for(attempt: Attempt) -> Hint {
  require not attempt.is_matched()
  claim never panics
  claim match result {
    :onward(lead) => lead_after(attempt, attempt.claimed.size) == some(lead)
    :back(steps) => 1 <= steps <= attempt.claimed.size
      and lead_after(attempt, attempt.claimed.size - steps) is not none
      and every fewer in 0..steps { lead_after(attempt, attempt.claimed.size - fewer) is none }
  }

  taken = attempt.claimed.size
  for steps in 0..=taken {
    lead = lead_after(attempt, taken - steps) else continue
    return if steps == 0 { Hint.onward(lead) } else { Hint.back(steps) }
  }

  proof the_dance_is_a_way(attempt.slab, attempt.slab.start, [])
  panic("the recorded dance is a way on from the start")
}

// How a way on begins, from where the walk stood after `count` of its steps.
fn lead_after(attempt: Attempt, count: Int) -> Lead? {
  from = if count == 0 { attempt.walk.start } else { attempt.walk.steps[count - 1].to }
  lit = lit_by(attempt.claimed[..count])
  if leads_on(attempt.slab, from, lit, true_toes) {
    next_lead(attempt.slab, from, lit, true_toes)
  } else if leads_on(attempt.slab, from, lit, free_toes) {
    next_lead(attempt.slab, from, lit, free_toes)
  } else {
    none
  }
}

// Leaves out the strays, which would only slow the search.
fn lit_by(claimed: [Int?]) -> List<Int?> { claimed.filter(fossil => fossil is not none) }

// Whether one lead after another lights every print.
fn leads_on(slab: Run, from: Pose, lit: [Int?], toe_weight: F64) -> Bool {
  claim result == finishes(slab, from, lit, toe_weight)

  var pose = from, lit_so_far = lit.list()
  while lit_so_far.size < slab.steps.size {
    invariant finishes(slab, pose, lit_so_far, toe_weight) == finishes(slab, from, lit, toe_weight)

    lead = next_lead(slab, pose, lit_so_far, toe_weight) else return false
    pose = pose.after(lead.move)
    lit_so_far.push(lead.fossil)
  }

  true
}

spec fn finishes(slab: Run, from: Pose, lit: [Int?], toe_weight: F64) -> Bool {
  decreases max(slab.steps.size - lit.size, 0)

  lit.size >= slab.steps.size
    or (next_lead(slab, from, lit, toe_weight) is some(lead)
      and finishes(slab, from.after(lead.move), lit + [some(lead.fossil)], toe_weight))
}

// The step into the dance's first dark print, which is the dancer's own from where the dancer
// stood.
fn next_lead(slab: Run, from: Pose, lit: [Int?], toe_weight: F64) -> Lead? {
  claim if result is some(lead) {
    choose(from.footfall(lead.move), slab.prints(), lit) == some(lead.fossil)
      and every earlier in 0..lead.fossil { lit.has(some(earlier)) }
  }

  claim every at, step in slab.steps {
    if from == step.from and not lit.has(some(at)) and every i in 0..at { lit.has(some(i)) } {
      result == some(Lead { fossil: at, move: step.move })
    }
  }

  for fossil, step in slab.steps {
    if lit.has(some(fossil)) { continue }
    if from == step.from {
      proof claims_its_own(slab.prints(), lit, fossil)
      return Lead { fossil, move: step.move }
    }

    return Lead { fossil, move: try best_move(from, slab.prints(), lit, fossil, toe_weight) }
  }

  none
}

// A hinted step lights the print that was ringed, and there's still a way on after it.
pub proof fn a_way_goes_on(before: Attempt, lead: Lead, after: Attempt) {
  spec at = before.claimed.size

  require lead_after(before, at) == some(lead)
  require before.leads_to(after) and after.claimed.size == at + 1
  require after.walk.steps[at].move == lead.move

  claim after.claimed[at] == some(lead.fossil) and after.lit_count() == before.lit_count() + 1
  claim after.is_matched() or lead_after(after, at + 1) is not none

  spec lit = lit_by(before.claimed[..at])
  prove after.claimed[..at] == before.claimed
  prove if after.claimed[at] is some(fossil) { not before.claimed.has(some(fossil)) }
  prove every i in 0..before.slab.steps.size { lit.has(some(i)) == before.claimed.has(some(i)) }
  prove after.walk.steps[at].print == before.walk.end().footfall(lead.move)
  prove 0 <= lead.fossil < before.slab.steps.size and not before.claimed.has(some(lead.fossil))
  prove fits(after.walk.steps[at].print, after.slab.steps[lead.fossil].print)
  prove after.claimed[at] == some(lead.fossil)
  prove after.claimed == before.claimed + [some(lead.fossil)]

  // The walk now stands just where the search did after its first step.
  spec now_lit = lit_by(after.claimed[..at + 1])
  spec pose = after.walk.steps[at].to
  prove now_lit == lit + [some(lead.fossil)]
  prove pose == before.walk.end().after(lead.move)
  prove lit.size == before.lit_count() and now_lit.size == after.lit_count()
  prove finishes(after.slab, pose, now_lit, true_toes)
    or finishes(after.slab, pose, now_lit, free_toes)
}

// Stepping back to a point of the walk finds what was found for that point.
proof fn leads_the_same(earlier: Attempt, later: Attempt) {
  spec at = earlier.claimed.size

  require earlier.leads_to(later)

  claim lead_after(earlier, at) == lead_after(later, at)
}

// From where the dancer stood, with just the prints before that lit, the rest of the dance is a way
// on.
proof fn the_dance_is_a_way(slab: Run, from: Pose, lit: [Int?]) {
  spec at = lit.size

  require every i in 0..at { lit[i] == some(i) }
  require if at < slab.steps.size { from == slab.steps[at].from }

  claim finishes(slab, from, lit, true_toes)
  claim if at < slab.steps.size {
    next_lead(slab, from, lit, true_toes) == some(Lead { fossil: at, move: slab.steps[at].move })
  }

  decreases max(slab.steps.size - at, 0)

  if at < slab.steps.size {
    the_dance_is_a_way(slab, slab.steps[at].to, lit + [some(at)])
  }
}

// A walk of just the recorded moves gets the next recorded move.
pub proof fn hints_the_recorded_move(attempt: Attempt) {
  spec at = attempt.claimed.size

  require attempt.is_faithful() and not attempt.is_matched()

  claim hint_for(attempt) == Hint.onward(Lead { fossil: at, move: attempt.slab.steps[at].move })

  faithful_steps_light_their_own(attempt)
  if at > 0 { step_is_settled(attempt.walk, attempt.slab, at - 1) }
  prove lit_by(attempt.claimed[..at]) == attempt.claimed
  the_dance_is_a_way(attempt.slab, attempt.walk.end(), attempt.claimed)
}

// The page never calls the function below. It plays out a rule, so that it can be claimed.

// From any walk on any slab, a player who does just what the hints say matches it, leaves no new
// stray, and is sent back once at most, at the beginning. It would give none if sent back again.
pub fn follow_the_hints(stuck: Attempt) -> Attempt? {
  require not stuck.is_matched()
  spec kept = stuck.claimed.size - (if hint_for(stuck) is :back(steps) { steps } else { 0 })
  claim terminates
  claim result is some(done)
    and done.slab == stuck.slab
    and done.is_matched()
    and done.claimed.size >= kept
    and every i in 0..kept { done.walk.steps[i] == stuck.walk.steps[i] }
    and every i in kept..done.claimed.size { done.claimed[i] is not none }

  var attempt = copy stuck
  if hint_for(stuck) is :back(steps) {
    for done in 0..steps {
      invariant attempt.leads_to(stuck) and attempt.claimed.size == stuck.claimed.size - done

      attempt.step_back()
    }
  }

  proof leads_the_same(attempt, stuck)
  while not attempt.is_matched() {
    invariant attempt.is_matched() or lead_after(attempt, attempt.claimed.size) is not none
    invariant attempt.slab == stuck.slab and attempt.claimed.size >= kept
    invariant every i in 0..kept { attempt.walk.steps[i] == stuck.walk.steps[i] }
    invariant every i in kept..attempt.claimed.size { attempt.claimed[i] is not none }
    decreases attempt.slab.steps.size - attempt.lit_count()

    :onward(lead) = hint_for(attempt) else return none
    spec before = attempt
    attempt.step(lead.move)
    proof a_way_goes_on(before, lead, attempt)
  }

  attempt
}
