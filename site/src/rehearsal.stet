// An attempt as it unfolds in time. A step is settled when it begins, so that the player can aim
// the next one while the foot is in the air, but its print only lights when the foot lands.
import ./attempt { Attempt }
import ./gait { Move }
import ./link { most_steps }
import ./run { Run }

pub table Award | stars: Int | title: Str    | condition: Str {
  matched       | 1          | "Matched"     | "Light every print."
  sure_footed   | 2          | "Sure-footed" | "Leave no stray step."
  unbroken      | 3          | "Unbroken"    | "Leave no stray step, and never stop."
}

pub type Rehearsal {
  // `planned` has every step that's been asked for, and `landed` has those that are over.
  pub readonly planned: Attempt,
  pub readonly landed: Attempt,
  part_of_step: F64 = 0.0,
  has_stopped: Bool = false,
}

pub fn Rehearsal.new(slab: Run) -> Rehearsal {
  Rehearsal { planned: Attempt(slab), landed: Attempt(slab) }
}

pub fn Rehearsal.beat(self) -> F64 { F64(@landed.claimed.size) + @part_of_step }
pub fn Rehearsal.is_moving(self) -> Bool { @steps_ahead() > 0 }
fn Rehearsal.steps_ahead(self) -> Int { @planned.claimed.size - @landed.claimed.size }

// A walk ends at the last print. Mud has none to match, so there it ends when a link would be full.
pub fn Rehearsal.can_go_on(self) -> Bool {
  if @planned.slab.is_empty() {
    @planned.claimed.size < most_steps
  } else {
    not @planned.is_matched()
  }
}

// One step can wait behind the one that's under way. Any more are dropped.
pub fn Rehearsal.ask(edit self, move: Move) {
  if @steps_ahead() < 2 and @can_go_on() { @planned.step(move) }
}

// Lets part of a beat go by, and returns whether a foot landed. `onward` is the move to make
// whenever no other is waiting.
pub fn Rehearsal.advance(edit self, beats: F64, onward: Move?) -> Bool {
  @carry_on(onward)
  if not @is_moving() { return false }
  @part_of_step += beats
  if @part_of_step < 1.0 { return false }

  @landed.step(@planned.walk.steps[@landed.claimed.size].move)
  @carry_on(onward)
  @part_of_step = if @is_moving() { @part_of_step.floor_mod(1.0) } else { 0.0 }
  if not @is_moving() and not @landed.is_matched() { @has_stopped = true }
  true
}

fn Rehearsal.carry_on(edit self, onward: Move?) {
  if not @is_moving() and onward is some(move) { @ask(move) }
}

// Calls off the steps that haven't landed, or else takes back the last one that has.
pub fn Rehearsal.step_back(edit self) {
  if not @is_moving() { @landed.step_back() }
  @planned = @landed
  @part_of_step = 0.0
  @has_stopped = not @landed.claimed.is_empty()
}

pub fn Rehearsal.award(self) -> Award? {
  claim (result is not none) == (@landed.is_matched() and not @landed.slab.is_empty())

  if @landed.slab.is_empty() or not @landed.is_matched() { return none }
  if @landed.stray_count() > 0 { return Award.matched }
  if @has_stopped { Award.sure_footed } else { Award.unbroken }
}
