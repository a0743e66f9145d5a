import ./collection { Exhibit }
import ./gait { Pose }

const ahead = Move { pace: 100, turn: 0 }
const slab = Run.record(Pose { x: 300, y: 400, heading: 0 }, [ahead, ahead, ahead])

fn walk(edit rehearsal: Rehearsal, moves: [Move]) {
  for move in moves {
    rehearsal.ask(move)
    _ = rehearsal.advance(1.0, none)
  }
}

test "a print lights when the foot lands, and no sooner" {
  var rehearsal = Rehearsal(slab)
  rehearsal.ask(ahead)
  expect not rehearsal.advance(0.75, none)
  expect rehearsal.landed.lit_count() == 0 and rehearsal.beat() == 0.75
  expect rehearsal.advance(0.5, none)
  expect rehearsal.landed.lit_count() == 1 and rehearsal.beat() == 1.0
}

test "only one step waits its turn, and stepping back calls off both" {
  var rehearsal = Rehearsal(slab)
  for _ in 0..5 { rehearsal.ask(ahead) }
  expect rehearsal.steps_ahead() == 2
  rehearsal.step_back()
  expect rehearsal == Rehearsal(slab)
}

test "walking on without a stop is unbroken, and ends at the last print" {
  var rehearsal = Rehearsal(slab)
  for _ in 0..40 { _ = rehearsal.advance(0.3, ahead) }
  expect rehearsal.award() == Award.unbroken and rehearsal.beat() == 3.0
}

test "a stop costs one star, and a stray step two" {
  var careful = Rehearsal(slab), dizzy = Rehearsal(slab)
  walk(edit careful, slab.moves())
  expect careful.award() == Award.sure_footed
  walk(edit dizzy, [Move { pace: 40, turn: 90 }; 4])
  expect dizzy.award() is none
  walk(edit dizzy, slab.moves())
  expect dizzy.award() == Award.matched
}

test "stepping back is a stop, unless it goes all the way to the start" {
  var rehearsal = Rehearsal(slab)
  for _ in 0..2 { _ = rehearsal.advance(1.0, ahead) }

  // The first of these calls off the third step, and each of the others takes one back.
  times = each(1, 2, 3)
  for _ in 0..times { rehearsal.step_back() }
  expect rehearsal.landed.lit_count() == 3 - times
  for _ in 0..3 { _ = rehearsal.advance(1.0, ahead) }
  expect rehearsal.award() == if times == 3 { Award.unbroken } else { Award.sure_footed }
}

test "coming back is a stop, unless the player then goes back to the start" {
  var rehearsal = Rehearsal.resumed(slab, [ahead, ahead])
  times = each(0, 1, 2)
  for _ in 0..times { rehearsal.step_back() }
  expect rehearsal.landed.lit_count() == 2 - times
  for _ in 0..3 { _ = rehearsal.advance(1.0, ahead) }
  expect rehearsal.award() == if times == 2 { Award.unbroken } else { Award.sure_footed }
}

test "a walk that matches its slab, or goes on past the match, doesn't come back" {
  expect Rehearsal.resumed(slab, List.filled(each(3, 4), ahead)) == Rehearsal(slab)
}

test "a hint leaves one star, even after going back to the start" {
  var rehearsal = Rehearsal(slab)
  walk(edit rehearsal, [ahead])
  rehearsal.ask_for_hint()
  rehearsal.step_back()
  expect rehearsal.hint == :unasked and rehearsal.beat() == 0.0
  for _ in 0..3 { _ = rehearsal.advance(1.0, ahead) }
  expect rehearsal.award() == Award.matched
}

test "a hint that goes before it's shown costs nothing" {
  var rehearsal = Rehearsal(slab)
  rehearsal.ask(ahead)
  rehearsal.ask_for_hint()
  expect rehearsal.hint == :awaited
  if each(true, false) { rehearsal.ask(ahead) } else { rehearsal.step_back() }
  expect rehearsal.hint == :unasked
  for _ in 0..3 { _ = rehearsal.advance(1.0, ahead) }
  expect rehearsal.award() == Award.unbroken
}

test "every exhibit can be played for three stars" {
  expect play_through(each(Exhibit.all).slab()).award() == Award.unbroken
}

test "so can a slab whose prints are heaped in a corner" {
  heap = Run.record(Pose { x: 120, y: 120, heading: 225 }, [Move { pace: 140, turn: 0 }; 40])
  expect heap.prints()[..2] == heap.prints()[38..]
  expect play_through(heap).award() == Award.unbroken
}

type Happening = ask(Move) | wait(u8) | walk_on(u8) | step_back

test "what has landed is always the start of what was planned" (happenings: List<Happening>) {
  var rehearsal = Rehearsal(slab)
  for happening in happenings {
    match happening {
      :ask(move) => rehearsal.ask(move)
      :wait(tenths) => _ = rehearsal.advance(F64(tenths) / 10.0, none)
      :walk_on(tenths) => _ = rehearsal.advance(F64(tenths) / 10.0, ahead)
      :step_back => rehearsal.step_back()
    }

    done = rehearsal.landed.claimed.size
    expect rehearsal.planned.walk.steps[..done] == rehearsal.landed.walk.steps
    expect rehearsal.planned.claimed[..done] == rehearsal.landed.claimed
  }
}
