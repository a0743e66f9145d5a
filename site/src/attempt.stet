// A walk across a fossil slab, and the prints that it has lit.
import ./gait { Move, Print }
import ./matching { choose, fits, separation }
import ./run { Run }

pub type Attempt {
  pub readonly slab: Run,
  pub readonly walk: Run,

  // For each step of the walk, the position of the slab's print that it claimed, if any.
  pub readonly claimed: List<Int?>,
}
  // Each footfall claims at most one print.
  claim @claimed.size == @walk.steps.size
  claim every i in 0..@claimed.size {
    if @claimed[i] is some(fossil) {
      0 <= fossil < @slab.steps.size and fits(@walk.steps[i].print, @slab.steps[fossil].print)
    }
  }
  // A left foot never holds a right print, whatever `fits` says.
  claim every i in 0..@claimed.size {
    if @claimed[i] is some(fossil) {
      @walk.steps[i].from.next_foot == @slab.steps[fossil].print.side
    }
  }
  // Treading on one print twice never counts twice.
  claim every later in 0..@claimed.size {
    every earlier in 0..later {
      @claimed[later] is none or @claimed[earlier] != @claimed[later]
    }
  }
  // No footfall of the walk passed over a nearer print, however the walk came about.
  claim every i in 0..@claimed.size {
    is_nearest(@slab, @walk.steps[i].print, @claimed[..i], @claimed[i])
  }

// Of the prints that fit the foot and weren't `lit` already, none beats `choice`. A tie goes to the
// earlier, and any print beats none.
spec fn is_nearest(slab: Run, foot: Print, lit: [Int?], choice: Int?) -> Bool {
  every other in 0..slab.steps.size {
    if fits(foot, slab.steps[other].print) and not lit.has(some(other)) {
      choice is some(chosen)
        and 0 <= chosen < slab.steps.size
        and (separation(foot, slab.steps[chosen].print) < separation(foot, slab.steps[other].print)
          or (separation(foot, slab.steps[chosen].print)
              == separation(foot, slab.steps[other].print)
            and chosen <= other))
    }
  }
}

pub fn Attempt.new(take slab: Run) -> Attempt {
  Attempt { walk: Run(slab.start), slab, claimed: [] }
}

pub fn Attempt.is_lit(self, fossil: Int) -> Bool { @claimed.has(some(fossil)) }
pub fn Attempt.lit_count(self) -> Int { @claimed.count(fossil => fossil is not none) }
pub fn Attempt.stray_count(self) -> Int { @claimed.count(fossil => fossil is none) }

pub fn Attempt.is_matched(self) -> Bool {
  claim result == every fossil in 0..@slab.steps.size { @is_lit(fossil) }

  for fossil in 0..@slab.steps.size {
    if not @is_lit(fossil) { return false }
  }

  true
}

pub fn Attempt.step(edit self, move: Move) {
  spec foot = (old self).walk.end().footfall(move)
  claim identical(@slab, old @slab)
  claim @claimed.size == old @claimed.size + 1 and @claimed[..old @claimed.size] == old @claimed
  claim @walk.steps[old @claimed.size].print == foot

  // If any dark print fits, one is claimed, and none that fits is nearer.
  claim every i in 0..@slab.steps.size {
    if fits(foot, @slab.steps[i].print) and not (old self).is_lit(i) {
      @claimed[old @claimed.size] is some(chosen)
        and separation(foot, @slab.steps[chosen].print) <= separation(foot, @slab.steps[i].print)
    }
  }

  @claimed.push(choose(@walk.end().footfall(move), @slab.prints(), @claimed))
  @walk.step(move)
}

pub fn Attempt.step_back(edit self) {
  _ = @claimed.pop()
  @walk.step_back()
}

// Every slab can be matched, without a stray step, by making the moves that it recorded.
pub fn retrace(slab: Run) -> Attempt {
  claim identical(result.slab, slab) and result.is_matched()
  claim result.claimed.size == slab.steps.size
  claim every i in 0..slab.steps.size { result.claimed[i] == some(i) }

  var attempt = Attempt(slab)
  for at, step in slab.steps {
    // Each step so far has claimed its own print, so the walk stands where the dancer stood.
    invariant every i in 0..at { attempt.claimed[i] == some(i) }
    invariant if at < slab.steps.size { attempt.walk.end() == slab.steps[at].from }

    proof claims_its_own(slab.prints(), attempt.claimed, at)
    attempt.step(step.move)
  }

  attempt
}

// A foot that lands exactly in the first dark print claims that one.
proof fn claims_its_own(fossils: [Print], claimed: [Int?], at: Int) {
  require 0 <= at < fossils.size and not claimed.has(some(at))
  require every i in 0..at { claimed.has(some(i)) }
  claim choose(fossils[at], fossils, claimed) == some(at)
}
