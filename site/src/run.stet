// A recorded run of the walking model. A fossil slab is one of these, and so is the player's walk.
import ./gait { Move, Pose, Print }

// Nothing can make a step whose print isn't the walking model's.
pub type Step {
  pub readonly from: Pose,
  pub readonly move: Move,
  pub readonly print: Print,
  pub readonly to: Pose,
}
  claim @print == @from.footfall(@move) and @to == @from.after(@move)

pub type Run { pub readonly start: Pose, pub readonly steps: List<Step> }
  // Each step begins where the one before it ended.
  claim every i in 0..@steps.size {
    @steps[i].from == (if i == 0 { @start } else { @steps[i - 1].to })
  }

pub fn Run.new(start: Pose) -> Run { Run { start, steps: [] } }

pub fn Run.record(start: Pose, moves: [Move]) -> Run {
  var run = Run(start)
  for move in moves { run.step(move) }
  run
}

pub fn Run.is_empty(self) -> Bool { @steps.is_empty() }
pub fn Run.end(self) -> Pose { @steps.last()?.to else @start }
pub fn Run.moves(self) -> List<Move> { @steps.map(step => step.move) }
pub fn Run.prints(self) -> List<Print> { @steps.map(step => step.print) }

pub fn Run.step(edit self, move: Move) {
  from = @end()
  @steps.push(Step { from, move, print: from.footfall(move), to: from.after(move) })
}

pub fn Run.step_back(edit self) { _ = @steps.pop() }
