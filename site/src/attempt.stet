// A walk across a fossil slab, and the prints that it has lit.
import ./gait { Move, Print }
import ./matching { choose, fits, separation }
import ./run { Run, moves_settle_a_run, step_is_settled }

pub type Attempt {
  pub readonly slab: Run,
  pub readonly walk: Run,

  // For each step of the walk, the position of the slab's print that it claimed, if any.
  pub readonly claimed: List<Int?>,
}
  // The animal starts where the dancer did.
  claim @walk.start == @slab.start
  // Each footfall claims at most one print.
  claim @claimed.size == @walk.steps.size
  claim every i in 0..@claimed.size {
    if @claimed[i] is some(fossil) {
      0 <= fossil < @slab.steps.size and fits(@walk.steps[i].print, @slab.steps[fossil].print)
    }
  }
  // A left foot never holds a right print, whatever `fits` says.
  claim every i in 0..@claimed.size {
    if @claimed[i] is some(fossil) {
      @walk.steps[i].from.next_foot == @slab.steps[fossil].print.side
    }
  }
  // Treading on one print twice never counts twice.
  claim every later in 0..@claimed.size {
    every earlier in 0..later {
      @claimed[later] is none or @claimed[earlier] != @claimed[later]
    }
  }
  // No footfall of the walk passed over a nearer print, however the walk came about.
  claim every i in 0..@claimed.size {
    is_nearest(@slab, @walk.steps[i].print, @claimed[..i], @claimed[i])
  }

// Of the prints that fit the foot and weren't `lit` already, none beats `choice`. A tie goes to the
// earlier, and any print beats none.
spec fn is_nearest(slab: Run, foot: Print, lit: [Int?], choice: Int?) -> Bool {
  every other in 0..slab.steps.size {
    if fits(foot, slab.steps[other].print) and not lit.has(some(other)) {
      choice is some(chosen)
        and 0 <= chosen < slab.steps.size
        and (separation(foot, slab.steps[chosen].print) < separation(foot, slab.steps[other].print)
          or (separation(foot, slab.steps[chosen].print)
              == separation(foot, slab.steps[other].print)
            and chosen <= other))
    }
  }
}

pub fn Attempt.new(take slab: Run) -> Attempt {
  claim result.slab == old slab and result.claimed.is_empty()

  Attempt { walk: Run(slab.start), slab, claimed: [] }
}

// Whether this is how `later` stood, after some or all of its steps.
pub spec fn Attempt.leads_to(self, later: Attempt) -> Bool {
  @slab == later.slab and @claimed.size <= later.claimed.size and every i in 0..@claimed.size {
    @walk.steps[i] == later.walk.steps[i] and @claimed[i] == later.claimed[i]
  }
}

// Whether every move so far is the one that the slab recorded.
pub spec fn Attempt.is_faithful(self) -> Bool {
  @claimed.size <= @slab.steps.size
    and every i in 0..@claimed.size { @walk.steps[i].move == @slab.steps[i].move }
}

pub fn Attempt.is_lit(self, fossil: Int) -> Bool {
  claim result == any i in 0..@claimed.size { @claimed[i] == some(fossil) }

  @claimed.has(some(fossil))
}

pub fn Attempt.lit_count(self) -> Int {
  claim result == range_list(0, @slab.steps.size).count(fossil => @is_lit(fossil))
  claim result <= @slab.steps.size and (result == @slab.steps.size) == @is_matched()

  proof each_lights_one(@claimed, @slab.steps.size)
  @claimed.count(fossil => fossil is not none)
}

// The slab's prints that aren't lit. In the mud, it's all that the walk has made.
pub fn Attempt.dark_prints(self) -> List<Print> {
  spec fossils = range_list(0, @slab.steps.size)
  claim if @slab.is_mud() { result == @walk.prints() }
  claim if not @slab.is_mud() {
    every print: Print {
      result.count_of(print) == fossils.count(i => not @is_lit(i) and @slab.steps[i].print == print)
    }
  }

  if @slab.is_mud() { return @walk.prints() }
  var dark = List<Print>()
  for at, step in @slab.steps {
    invariant every print: Print {
      dark.count_of(print)
        == range_list(0, at).count(i => not @is_lit(i) and @slab.steps[i].print == print)
    }

    if not @is_lit(at) { dark.push(step.print) }
  }

  dark
}

pub fn Attempt.stray_count(self) -> Int {
  claim result == @walk.steps.size - @lit_count()
  claim (result == 0) == every i in 0..@claimed.size { @claimed[i] is not none }

  @claimed.count(fossil => fossil is none)
}

// Whether no print is left to light. That's true of the mud too, but don't tell the mud by it.
pub fn Attempt.is_matched(self) -> Bool {
  claim result == every fossil in 0..@slab.steps.size { @is_lit(fossil) }

  for fossil in 0..@slab.steps.size {
    if not @is_lit(fossil) { return false }
  }

  true
}

pub fn Attempt.step(edit self, move: Move) {
  spec foot = (old self).walk.end().footfall(move)
  claim identical(@slab, old @slab)
  claim @claimed.size == old @claimed.size + 1 and @claimed[..old @claimed.size] == old @claimed
  claim @walk.steps[old @claimed.size].print == foot
  claim (old self).leads_to(self) and @walk.steps[old @claimed.size].move == move

  // If any dark print fits, one is claimed, and none that fits is nearer.
  claim every i in 0..@slab.steps.size {
    if fits(foot, @slab.steps[i].print) and not (old self).is_lit(i) {
      @claimed[old @claimed.size] is some(chosen)
        and separation(foot, @slab.steps[chosen].print) <= separation(foot, @slab.steps[i].print)
    }
  }

  @claimed.push(choose(@walk.end().footfall(move), @slab.prints(), @claimed))
  @walk.step(move)
}

pub fn Attempt.step_back(edit self) {
  claim @leads_to(old self) and @claimed.size == max(old @claimed.size - 1, 0)

  _ = @claimed.pop()
  @walk.step_back()
}

pub fn replay(slab: Run, moves: [Move]) -> Attempt {
  claim result.slab == slab and result.claimed.size == moves.size
  claim every i in 0..moves.size { result.walk.steps[i].move == moves[i] }

  var attempt = Attempt(slab)
  for move in moves { attempt.step(move) }
  attempt
}

// A walk's moves settle its footfalls, and the prints that they light.
pub proof fn replays_the_same(attempt: Attempt) {
  spec again = replay(attempt.slab, attempt.walk.moves())
  claim again == attempt

  moves_settle_a_run(again.walk, attempt.walk)
  light_the_same(again, attempt, attempt.claimed.size)
}

proof fn light_the_same(a: Attempt, b: Attempt, count: Int) {
  require a.slab == b.slab and a.walk == b.walk and 0 <= count <= a.claimed.size
  claim a.claimed[..count] == b.claimed[..count]

  if count > 0 {
    at = count - 1
    light_the_same(a, b, at)

    // Both choose the nearest of the same dark prints.
    prove if a.claimed[at] is some(fossil) { not a.claimed[..at].has(some(fossil)) }
    prove if b.claimed[at] is some(fossil) { not b.claimed[..at].has(some(fossil)) }
  }
}

// A foot that lands exactly in the first dark print claims that one.
pub proof fn claims_its_own(fossils: [Print], claimed: [Int?], at: Int) {
  require 0 <= at < fossils.size and not claimed.has(some(at))
  require every i in 0..at { claimed.has(some(i)) }
  claim choose(fossils[at], fossils, claimed) == some(at)
}

// No print is claimed twice, so counting the footfalls that claimed one counts the prints.
proof fn each_lights_one(claimed: [Int?], total: Size) {
  require every i in 0..claimed.size {
    if claimed[i] is some(fossil) {
      0 <= fossil < total and every earlier in 0..i { claimed[earlier] != claimed[i] }
    }
  }

  claim claimed.count(fossil => fossil is not none)
    == range_list(0, total).count(fossil => claimed.has(some(fossil)))

  if claimed.size > 0 {
    rest = claimed[..claimed.size - 1]
    each_lights_one(rest, total)
    if claimed[claimed.size - 1] is some(last) {
      count_differs_at(
        range_list(0, total),
        last,
        fossil => claimed.has(some(fossil)),
        fossil => rest.has(some(fossil)),
      )
    }
  }
}

// A walk that makes the plan's next move lands the same foot, and lights the same print.
pub proof fn keeps_to_the_plan(before: Attempt, after: Attempt, plan: Attempt) {
  spec at = before.claimed.size

  require before.leads_to(after) and after.claimed.size == at + 1
  require before.leads_to(plan) and plan.claimed.size > at
  require after.walk.steps[at].move == plan.walk.steps[at].move

  claim after.leads_to(plan)

  prove after.walk.steps[at] == plan.walk.steps[at]
  prove after.claimed[..at] == plan.claimed[..at]
  prove if after.claimed[at] is some(fossil) { not after.claimed[..at].has(some(fossil)) }
  prove if plan.claimed[at] is some(fossil) { not plan.claimed[..at].has(some(fossil)) }
  prove after.claimed[at] == plan.claimed[at]
}

// Once a slab is matched, there's nothing left for a later step to light.
pub proof fn later_steps_stray(earlier: Attempt, later: Attempt) {
  require earlier.leads_to(later)
  claim if earlier.is_matched() { later.is_matched() }
  claim if earlier.is_matched() and earlier.claimed.size < later.claimed.size {
    later.claimed[later.claimed.size - 1] is none
  }

  prove if later.claimed.last() is some(some(fossil))
      and earlier.claimed.size < later.claimed.size {
    not earlier.is_lit(fossil)
  }
}

// However it came about, a faithful walk has lit the slab's prints in order, and no others.
pub proof fn faithful_steps_light_their_own(attempt: Attempt) {
  require attempt.is_faithful()
  claim every i in 0..attempt.claimed.size { attempt.claimed[i] == some(i) }
  claim attempt.is_matched() == (attempt.claimed.size == attempt.slab.steps.size)

  lit_in_order(attempt, attempt.claimed.size)
}

proof fn lit_in_order(attempt: Attempt, count: Int) {
  require attempt.is_faithful() and 0 <= count <= attempt.claimed.size
  claim every i in 0..count { attempt.claimed[i] == some(i) }

  if count > 0 {
    at = count - 1
    lit_in_order(attempt, at)

    // The foot lands exactly in its own print, which is still dark, and all the earlier ones are
    // lit.
    step_is_settled(attempt.walk, attempt.slab, at)
    prove not attempt.claimed[..at].has(some(at))
    prove fits(attempt.walk.steps[at].print, attempt.slab.steps[at].print)
    prove if attempt.claimed[at] is some(chosen) and chosen < at {
      attempt.claimed[chosen] == some(chosen)
    }
  }
}

// The page never calls the functions below. They play out a rule, so that it can be claimed.

// Stepping back leaves no trace of the step, whether it lit a print or strayed.
pub fn stepping_back_undoes_a_step(attempt: Attempt, move: Move) -> Bool {
  claim result

  var undone = copy attempt
  undone.step(move)
  undone.step_back()
  undone == attempt
}

// Every slab can be matched, without a stray step, by making the moves that it recorded.
pub fn retrace(slab: Run) -> Attempt {
  claim identical(result.slab, slab) and result.is_matched()
  claim result.claimed.size == slab.steps.size
  claim every i in 0..slab.steps.size { result.claimed[i] == some(i) }

  attempt = replay(slab, slab.moves())
  proof faithful_steps_light_their_own(attempt)
  attempt
}
