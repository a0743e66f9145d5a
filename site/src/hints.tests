// The search for a way on. What the page does with it is tested in hints_on_the_page.tests.
import random

import ./attempt { replay }
import ./collection { Exhibit }
import ./link
import ./playing { moves_of, twirl }
import ./quarry

// Does just what the hints say, and returns how many steps they sent the walk back.
fn follow(edit attempt: Attempt) -> Int {
  var sent_back = 0
  if hint_for(attempt) is :back(steps) {
    expect 1 <= steps <= attempt.claimed.size
    for done in 0..steps {
      // No later point would have done.
      expect hint_for(attempt) == Hint.back(steps - done)
      attempt.step_back()
    }

    sent_back = steps
  }

  while not attempt.is_matched() {
    :onward(lead) = hint_for(attempt) else panic("sent back again")
    attempt.step(lead.move)
    expect attempt.claimed.last() == some(some(lead.fossil))
  }

  sent_back
}

type Dance = List<Move> where 1 <= it.size <= 40

test "a walk of just the recorded moves gets the next of them" (start: Pose, dance: Dance) {
  var attempt = Attempt(Run.record(start, dance))
  for fossil, move in dance {
    expect hint_for(attempt) == Hint.onward(Lead { fossil, move })
    attempt.step(move)
  }
}

// Each of the walk's steps is the recorded one, or a little out, or anything at all.
test "from any walk on any slab, the hints lead to a match" (start: Pose, dance: Dance, seed: Int) {
  var rng = random.new(seed), attempt = Attempt(Run.record(start, dance))
  for i in 0..rng.below(dance.size + 5) {
    attempt.step(roughly(dance[i % dance.size], [0, 3, 10, 240][rng.below(4)], edit rng))
    if attempt.is_matched() { return }
  }

  _ = follow(edit attempt)
}

fn roughly(move: Move, error: Int, edit rng: random.Rng) -> Move {
  Move {
    pace: (move.pace + rng.below(2 * error + 1) - error).clamp(20, 140),
    turn: (move.turn + rng.below(2 * error + 1) - error).clamp(-120, 120),
  }
}

// A step that lands anywhere in the dance's next print, if a few hundred tries find one.
fn by_hand(attempt: Attempt, edit rng: random.Rng) -> Move? {
  at = attempt.claimed.size
  fossils = attempt.slab.prints()
  for _ in 0..400 {
    move = roughly(attempt.slab.steps[at].move, 40, edit rng)
    if choose(attempt.walk.end().footfall(move), fossils, attempt.claimed) == some(at) {
      return move
    }
  }

  none
}

test "a player who lights the prints in order, however far off center, isn't sent back" {
  set_time_limit(120s)
  which = each(0..16)
  slab = if which < 8 { Exhibit.all[which].slab() } else { quarry.dig(which) }
  var rng = random.new(which), asked = 0
  for _ in 0..10 {
    var attempt = Attempt(slab)

    // It only asks where a step into the next print has turned up.
    while not attempt.is_matched() and by_hand(attempt, edit rng) is some(move) {
      var helped = copy attempt
      expect follow(edit helped) == 0 and helped.stray_count() == 0
      asked += 1
      attempt.step(move)
    }
  }

  expect asked > 4 * slab.steps.size
}

test "a walk that's ahead of its prints at the slowest pace finds a way on" {
  slab = Run.record(Pose { x: 300, y: 390, heading: 0 }, [Move { pace: 20, turn: 0 }; 30])
  var attempt = replay(slab, moves_of([(20, 5), (31, -9), (33, -22)]))
  expect attempt.lit_count() == 3 and follow(edit attempt) == 0
}

test "a print that was lit out of turn is gone back for, though others are in reach" {
  wrong_turn = moves_of([(120, 15), (120, -15), (140, 0), (80, 45)])
  slab = Exhibit.pirouette.slab()
  expect hint_for(replay(slab, wrong_turn)) == Hint.back(1)
  expect hint_for(replay(slab, wrong_turn + moves_of([(120, -30), (120, 0), (100, 15)])))
    == Hint.back(4)
}

test "earlier strays stay, and the way back ends at the latest point that has a way on" {
  var attempt = replay(Exhibit.stroll.slab(), twirl + moves_of([(80, 0), (80, 0), (20, 120)]))
  expect follow(edit attempt) == 1 and attempt.stray_count() == 4
}

// A search for slow hints came up with this. Ways from many of its points fail near their ends.
test "after 200 steps on a slab of 40 prints, a hint can go all the way back" {
  code = "03d402940034197a147814751478167d1675147a157b1476197419771474157a147c197a1479157d147d157d"
    + "14771476147a147c147b1576167815731476147814751d75147617781479147714761473147a15731978"
  slab = link.decode(code) else panic("a damaged link")
  moves = moves_of([(31, 5), (42, 90), (36, -17), (20, 0)]) + [Move { pace: 20, turn: 90 }; 196]
  expect slab.steps.size == 40 and hint_for(replay(slab, moves)) == Hint.back(200)
  expect hint_for(replay(slab.mirrored(), moves.map(move => move.mirrored()))) == Hint.back(200)
}
