// An attempt as it unfolds in time. A step is settled when it begins, so that the player can aim
// the next one while the foot is in the air, but its print only lights when the foot lands.
import ./attempt {
  Attempt, faithful_steps_light_their_own, keeps_to_the_plan, later_steps_stray, replay,
  replays_the_same,
}
import ./gait { Move, Pose }
import ./hints { Hint, hint_for }
import ./link { most_steps }
import ./run { Run }

pub table Award | stars: Int | title: Str    | condition: Str {
  matched       | 1          | "Matched"     | "Light every print."
  sure_footed   | 2          | "Sure-footed" | "Leave no stray step."
  unbroken      | 3          | "Unbroken"    | "Leave no stray step, and never stop."
}

// A hint that's asked for while steps are under way waits for them to land.
pub type HintStatus = unasked | awaited | shown(Hint)

pub type Rehearsal {
  // `planned` has every step that's been asked for, and `landed` has those that are over.
  pub readonly planned: Attempt,
  pub readonly landed: Attempt,
  part_of_step: F64 = 0.0,
  has_stopped: Bool = false,
  pub readonly hint: HintStatus = :unasked,

  // Whether this walk has ever been shown a hint. Nothing takes that back.
  pub readonly is_hinted: Bool = false,
}
  // What lands is what was planned: the same footfalls, which light the same prints.
  claim @landed.leads_to(@planned) and @planned.claimed.size <= @landed.claimed.size + 2
  // Nothing is planned beyond the step that lights the last print, or beyond a link's 40 steps.
  claim if @planned.slab.is_mud() {
    @planned.claimed.size <= 40
  } else if @planned.is_matched() {
    @planned.claimed.last() is some(some(_))
  }
  // There's no stop before the first step.
  claim if @has_stopped { not @landed.claimed.is_empty() }
  // An animal that stands still in the middle of a walk on stone has stopped, however it came to be
  // there.
  claim if @landed.claimed.size == @planned.claimed.size {
    @part_of_step == 0.0
      and (@landed.slab.is_mud()
        or @has_stopped
        or @landed.claimed.is_empty()
        or @landed.is_matched())
  }
  // A hint that shows has been paid for, and is for where the animal now stands on its slab.
  claim if @hint is :shown(hint) {
    @is_hinted
      and @landed.claimed.size == @planned.claimed.size
      and not @landed.is_matched()
      and hint == hint_for(@landed)
  }

pub fn Rehearsal.new(slab: Run) -> Rehearsal {
  claim result.planned.slab == slab and result.planned.claimed.is_empty() and not result.has_stopped
  claim result.hint == :unasked and not result.is_hinted

  Rehearsal { planned: Attempt(slab), landed: Attempt(slab) }
}

// Mud that these moves have been danced in, as far as it has room for them.
pub fn Rehearsal.in_mud(start: Pose, moves: [Move]) -> Rehearsal {
  claim result.landed.slab.is_mud() and not result.is_moving()
  claim result.landed.walk.start == start and result.landed.claimed.size == min(moves.size, 40)
  claim every i in 0..result.landed.claimed.size { result.landed.walk.steps[i].move == moves[i] }

  danced = replay(Run(start), moves[..min(moves.size, most_steps)])
  Rehearsal { planned: danced, landed: danced }
}

// A walk of these moves that's been left, and come back to. That counts as a stop. A walk that
// matches the slab is over, so it's begun afresh, and no stars come of it.
pub fn Rehearsal.resumed(slab: Run, moves: [Move], is_hinted: Bool = false) -> Rehearsal {
  claim result.landed.slab == slab and not result.is_moving() and result.award() is none
  claim result.has_stopped == (result.landed.claimed.size > 0) and result.hint == :unasked
  claim result.is_hinted == (is_hinted and not replay(slab, moves).is_matched())

  walked = replay(slab, moves)
  if walked.is_matched() { return Rehearsal(slab) }
  Rehearsal { planned: walked, landed: walked, has_stopped: not moves.is_empty(), is_hinted }
}

// The moves that have landed, and whether there was a hint, are all it takes to bring back an
// unfinished walk. It has the same footfalls and lit prints, and neither a stop nor a hint is
// forgotten, so the break can't earn a star.
pub proof fn comes_back_as_it_was_left(left: Rehearsal) {
  spec back =
    Rehearsal.resumed(left.landed.slab, left.landed.walk.moves(), is_hinted: left.is_hinted)

  require not left.landed.is_matched()

  claim back.landed == left.landed and back.is_hinted == left.is_hinted
  claim if left.has_stopped { back.has_stopped }

  replays_the_same(left.landed)
}

pub fn Rehearsal.beat(self) -> F64 { F64(@landed.claimed.size) + @part_of_step }

pub fn Rehearsal.is_moving(self) -> Bool {
  claim result == (@landed.claimed.size < @planned.claimed.size)

  @steps_ahead() > 0
}

fn Rehearsal.steps_ahead(self) -> Int { @planned.claimed.size - @landed.claimed.size }

// A walk ends at the last print. Mud has none to match, so there it ends when a link would be full.
pub fn Rehearsal.can_go_on(self) -> Bool {
  spec total = @planned.slab.steps.size
  claim result == if total == 0 { @planned.claimed.size < 40 } else { @planned.lit_count() < total }

  if @planned.slab.is_mud() {
    @planned.claimed.size < most_steps
  } else {
    not @planned.is_matched()
  }
}

// One step can wait behind the one that's under way. Any more are dropped.
pub fn Rehearsal.ask(edit self, move: Move) {
  spec asked = old @planned.claimed.size
  claim never panics
  claim identical(self, Rehearsal { ..old self, planned: @planned, hint: :unasked })
  claim (old @planned).leads_to(@planned)
  claim if asked <= @landed.claimed.size + 1 and (old self).can_go_on() {
    @planned.claimed.size == asked + 1 and @planned.walk.steps[asked].move == move
  } else {
    @planned.claimed.size == asked
  }

  @hint = :unasked
  if @steps_ahead() < 2 and @can_go_on() { @planned.step(move) }
}

// Lets part of a beat go by, and returns whether a foot landed. `onward` is the move to make
// whenever no other is waiting.
pub fn Rehearsal.advance(edit self, beats: F64, onward: Move?) -> Bool {
  spec is_walking = (old self).is_moving() or (onward is not none and (old self).can_go_on())
  claim never panics
  claim result == (is_walking and not (old @part_of_step + beats < 1.0))
  claim @landed.claimed.size == old @landed.claimed.size + Int(result)
  claim if result { not (@part_of_step < 0.0) }
  claim @is_hinted == old @is_hinted
  claim @hint == old @hint or (onward is not none and @hint == :unasked)

  // A foot in the air keeps the time that has gone by, so it can't hang there.
  claim if is_walking and not result { identical(@part_of_step, old @part_of_step + beats) }

  // No step that was asked for is lost, and the animal makes up none of its own.
  claim (old @planned).leads_to(@planned)
  claim every i in old @planned.claimed.size..@planned.claimed.size {
    some(@planned.walk.steps[i].move) == onward
  }

  // It goes on while it's urged to. A stop is a foot that lands with no step to follow it.
  claim if onward is not none and @can_go_on() { @is_moving() }
  claim @has_stopped
    == (old @has_stopped or (result and not @is_moving() and not @landed.is_matched()))

  if not @is_moving() and onward is some(move) { @ask(move) }
  if not @is_moving() { return false }
  @part_of_step += beats
  if @part_of_step < 1.0 { return false }

  if @steps_ahead() == 1 and onward is some(move) { @ask(move) }
  is_halting = @steps_ahead() == 1
  spec before = @landed
  @landed.step(@planned.walk.steps[@landed.claimed.size].move)
  proof keeps_to_the_plan(before, @landed, @planned)
  @part_of_step = if is_halting { 0.0 } else { @part_of_step - @part_of_step.floor() }
  if is_halting and not @landed.slab.is_mud() and not @landed.is_matched() { @has_stopped = true }
  true
}

// Calls off the steps that haven't landed, or else takes back the last one that has.
pub fn Rehearsal.step_back(edit self) {
  spec done = old @landed.claimed.size
  claim never panics
  claim @landed.leads_to(old @landed) and not @is_moving()
  claim @landed.claimed.size == if (old self).is_moving() { done } else { max(done - 1, 0) }

  // Only going all the way back to the start makes up for a stop.
  claim @has_stopped == (@landed.claimed.size > 0)

  // That doesn't make up for a hint, though the hint itself goes with any step that does.
  claim @is_hinted == old @is_hinted
  claim @hint == if (old @planned).claimed.is_empty() { old @hint } else { HintStatus.unasked }

  if not @planned.claimed.is_empty() { @hint = :unasked }
  if not @is_moving() { @landed.step_back() }
  proof later_steps_stray(@landed, @planned)
  @planned = @landed
  @part_of_step = 0.0
  @has_stopped = not @landed.claimed.is_empty()
}

// The mud has no prints for a hint to lead to.
pub fn Rehearsal.offers_hints(self) -> Bool { not @landed.slab.is_mud() }

pub fn Rehearsal.ask_for_hint(edit self) {
  claim identical(self, Rehearsal { ..old self, hint: @hint, is_hinted: @is_hinted })
  claim (@hint == :awaited) == @is_moving()
  claim (@hint is :shown(_)) == (not @is_moving() and not @landed.is_matched())
  claim @is_hinted == (old @is_hinted or @hint is :shown(_))

  if @is_moving() {
    @hint = :awaited
  } else if not @offers_hints() or @landed.is_matched() {
    @hint = :unasked
  } else {
    @hint = :shown(hint_for(@landed))
    @is_hinted = true
  }
}

pub fn Rehearsal.award(self) -> Award? {
  claim (result is not none) == (@landed.is_matched() and not @landed.slab.is_mud())
  claim if result is some(award) {
    award.stars
      == if @is_hinted or @landed.walk.steps.size > @landed.slab.steps.size {
        1
      } else if @has_stopped {
        2
      } else {
        3
      }
  }

  // The performance never cuts a step short.
  claim if result is not none { not @is_moving() }

  proof later_steps_stray(@landed, @planned)
  if @landed.slab.is_mud() or not @landed.is_matched() { return none }
  if @is_hinted or @landed.stray_count() > 0 { return Award.matched }
  if @has_stopped { Award.sure_footed } else { Award.unbroken }
}

// A player who keeps to the recorded moves is never turned away, and gets at least two stars
// unless there was a hint. That holds however the frames fall, and whatever else was tried and
// taken back.
pub proof fn recorded_moves_match(rehearsal: Rehearsal) {
  spec total = rehearsal.planned.slab.steps.size

  require total > 0 and rehearsal.planned.is_faithful()

  claim rehearsal.can_go_on() == (rehearsal.planned.claimed.size < total)
  claim if rehearsal.landed.claimed.size == total {
    rehearsal.award() is some(award) and (award.stars >= 2 or rehearsal.is_hinted)
  }

  faithful_steps_light_their_own(rehearsal.planned)

  // What has landed is the start of the plan, so it's faithful too.
  faithful_steps_light_their_own(rehearsal.landed)
}

// The page never calls the function below. It plays out a rule, so that it can be claimed.

// Every slab can be played for three stars, by asking for each move before the last one lands.
pub fn play_through(slab: Run) -> Rehearsal {
  require not slab.is_mud()
  claim result.landed.slab == slab and result.award() == some(Award.unbroken)

  var rehearsal = Rehearsal(slab)
  rehearsal.ask(slab.steps[0].move)
  for at in 0..slab.steps.size {
    invariant rehearsal.planned.slab == slab and rehearsal.planned.is_faithful()
    invariant rehearsal.landed.claimed.size == at and not rehearsal.has_stopped
    invariant not (rehearsal.part_of_step < 0.0)
    invariant rehearsal.planned.claimed.size == min(at + 1, slab.steps.size)

    proof recorded_moves_match(rehearsal)
    if at + 1 < slab.steps.size { rehearsal.ask(slab.steps[at + 1].move) }
    prove rehearsal.planned.claimed.size == min(at + 2, slab.steps.size)
    prove rehearsal.planned.is_faithful()
    prove not (rehearsal.part_of_step + 1.0 < 1.0)
    _ = rehearsal.advance(1.0, none)
  }

  proof recorded_moves_match(rehearsal)
  rehearsal
}
