// A recorded run of the walking model. A fossil slab is one of these, and so is the player's walk.
import ./gait { Move, Pose, Print, steps_alike_in_the_mirror }

// Nothing can make a step whose print isn't the walking model's.
pub type Step {
  pub readonly from: Pose,
  pub readonly move: Move,
  pub readonly print: Print,
  pub readonly to: Pose,
}
  claim @print == @from.footfall(@move) and @to == @from.after(@move)

pub type Run { pub readonly start: Pose, pub readonly steps: List<Step> }
  // Each step begins where the one before it ended.
  claim every i in 0..@steps.size {
    @steps[i].from == (if i == 0 { @start } else { @steps[i - 1].to })
  }

pub fn Run.new(start: Pose) -> Run {
  claim result.start == start and result.steps.is_empty()

  Run { start, steps: [] }
}

pub fn Run.record(start: Pose, moves: [Move]) -> Run {
  claim result.start == start and result.steps.size == moves.size
  claim every i in 0..moves.size { result.steps[i].move == moves[i] }

  var run = Run(start)
  for move in moves { run.step(move) }
  run
}

pub fn Run.is_empty(self) -> Bool {
  claim result == (@steps.size == 0)

  @steps.is_empty()
}

// Wet mud is the one slab that has no prints to match. Whatever treats it differently asks this.
pub fn Run.is_mud(self) -> Bool {
  claim result == (@steps.size == 0)

  @is_empty()
}

pub fn Run.end(self) -> Pose {
  claim result == if @steps.size == 0 { @start } else { @steps[@steps.size - 1].to }

  @steps.last()?.to else @start
}

pub fn Run.moves(self) -> List<Move> {
  claim result.size == @steps.size and every i in 0..@steps.size { result[i] == @steps[i].move }

  @steps.map(step => step.move)
}

pub fn Run.prints(self) -> List<Print> {
  claim result.size == @steps.size and every i in 0..@steps.size { result[i] == @steps[i].print }

  @steps.map(step => step.print)
}

// The same dance, with left and right exchanged.
pub fn Run.mirrored(self) -> Run {
  claim result.start == @start.mirrored() and result.steps.size == @steps.size
  claim every i in 0..@steps.size { result.steps[i].move == @steps[i].move.mirrored() }

  Run.record(@start.mirrored(), @steps.map(step => step.move.mirrored()))
}

pub fn Run.step(edit self, move: Move) {
  spec before = old @steps
  claim @start == old @start and @steps.size == before.size + 1
  claim @steps[..before.size] == before and @steps[before.size].move == move

  from = @end()
  @steps.push(Step { from, move, print: from.footfall(move), to: from.after(move) })
}

pub fn Run.step_back(edit self) {
  spec before = old @steps
  claim @start == old @start and @steps == before[..max(before.size - 1, 0)]

  _ = @steps.pop()
}

// Whatever the moves, the same foot never comes down twice in a row.
pub proof fn feet_take_turns(run: Run) {
  claim every i in 1..run.steps.size { run.steps[i].print.side != run.steps[i - 1].print.side }
}

// The start and the moves settle a whole run, so they're all that a link has to hold.
pub proof fn moves_settle_a_run(a: Run, b: Run) {
  require a.start == b.start and a.steps.size == b.steps.size
  require every i in 0..a.steps.size { a.steps[i].move == b.steps[i].move }
  claim a == b

  // Each step begins where the last one ended, so its move settles the rest of it.
  prove every i in 0..a.steps.size { a.steps[i] == b.steps[i] } by { step_is_settled(a, b, i) }
}

pub proof fn step_is_settled(a: Run, b: Run, at: Int) {
  require a.start == b.start and 0 <= at < a.steps.size and at < b.steps.size
  require every i in 0..=at { a.steps[i].move == b.steps[i].move }
  claim a.steps[at] == b.steps[at]

  if at > 0 { step_is_settled(a, b, at - 1) }
}

// A mirror image is recorded afresh, and yet each of its prints is just the first slab's, flipped.
pub proof fn mirror_flips_each_step(run: Run, at: Int) {
  require 0 <= at < run.steps.size
  claim run.mirrored().steps[at].print == run.steps[at].print.mirrored()
  claim run.mirrored().steps[at].to == run.steps[at].to.mirrored()

  if at > 0 { mirror_flips_each_step(run, at - 1) }

  // The two steps begin at mirrored poses, so they end at mirrored ones.
  steps_alike_in_the_mirror(run.steps[at].from, run.steps[at].move)
}

pub proof fn mirroring_twice_gives_it_back(run: Run) {
  claim run.mirrored().mirrored() == run

  moves_settle_a_run(run.mirrored().mirrored(), run)
}
