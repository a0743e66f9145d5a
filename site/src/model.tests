// Plays whole games against a slow model, which is written from the README's rules. It shares the
// walking model with the game, and nothing else.
import random

import ./attempt { replay }
import ./collection { Exhibit }
import ./gait { Move, Pose, Print }
import ./rehearsal { Rehearsal }
import ./run { Run }

data Model {
  start: Pose,
  fossils: List<Print>,
  landed: List<Move> = [],
  waiting: List<Move> = [],
  quarters: Int = 0,
  has_stopped: Bool = false,
  wants_hint: Bool = false,
  is_hinted: Bool = false,
}

// For each of these moves, the print that it lights.
fn Model.claims(self, moves: [Move]) -> List<Int?> {
  var pose = @start, claims = List<Int?>(), dark = List.filled_by(@fossils.size, i => i)
  for move in moves {
    foot = pose.footfall(move)
    pose = pose.after(move)
    nearest = dark.filter(i => would_fit(foot, @fossils[i])).min_by(i => gap(foot, @fossils[i]))
    claims.push(nearest)
    dark.retain(i => some(i) != nearest)
  }

  claims
}

fn gap(a: Print, b: Print) -> F64 { F64((a.x - b.x).pow(2) + (a.y - b.y).pow(2)).sqrt() }

fn would_fit(foot: Print, fossil: Print) -> Bool {
  foot.side == fossil.side
    and gap(foot, fossil) <= 22.0
    and [-360, 0, 360].any(lap => (foot.angle + lap - fossil.angle).abs() <= 30)
}

fn Model.lit(self, moves: [Move]) -> Int { @claims(moves).count(fossil => fossil is not none) }

fn Model.ask(edit self, move: Move) {
  @wants_hint = false
  if @waiting.size < 2 and @lit(@landed + @waiting) < @fossils.size { @waiting.push(move) }
}

fn Model.wait(edit self, quarters: Int, held: Move?) {
  if @waiting.is_empty() and held is some(move) { @ask(move) }
  if @waiting.is_empty() { return }
  @quarters += quarters
  if @quarters < 4 { return }

  @landed.push(@waiting.remove(0))
  @quarters -= 4
  if @waiting.is_empty() and held is some(move) { @ask(move) }
  if @waiting.is_empty() {
    @quarters = 0
    if @lit(@landed) < @fossils.size { @has_stopped = true }
  }
}

// A hint shows once the steps have landed, unless they match the slab.
fn Model.shows_hint(self) -> Bool {
  @wants_hint and @waiting.is_empty() and @lit(@landed) < @fossils.size
}

fn Model.step_back(edit self) {
  if not (@landed + @waiting).is_empty() { @wants_hint = false }
  if @waiting.is_empty() { _ = @landed.pop() }
  @waiting.clear()
  @quarters = 0
  @has_stopped = not @landed.is_empty()
}

// Only the steps that have landed come back, and none do from a slab that was matched.
fn Model.leave_and_come_back(edit self) {
  if @lit(@landed) == @fossils.size {
    @landed.clear()
    @is_hinted = false
  }

  @wants_hint = false
  @waiting.clear()
  @quarters = 0
  @has_stopped = not @landed.is_empty()
}

fn Model.stars(self) -> Int {
  if @lit(@landed) < @fossils.size { return 0 }
  if @landed.size > @fossils.size or @is_hinted { return 1 }
  if @has_stopped { 2 } else { 3 }
}

// A player who mostly keeps to the dance, a little out, and now and then blunders or steps back.
// Returns the stars, once the game and the model have agreed after everything that happened.
fn play(slab: Run, seed: Int, takes_breaks: Bool = false, takes_hints: Bool = false) -> Int {
  var rng = random.new(seed)
  var game = Rehearsal(slab), model = Model { start: slab.start, fossils: slab.prints() }
  for _ in 0..8 * slab.steps.size {
    recorded = slab.steps[(model.landed.size + model.waiting.size) % slab.steps.size].move
    error = if rng.chance(0.05) { 40 } else { 2 }
    move = Move {
      pace: (recorded.pace + rng.below(2 * error + 1) - error).clamp(20, 140),
      turn: (recorded.turn + rng.below(3) - 1).clamp(-120, 120),
    }

    if takes_breaks and rng.chance(0.05) {
      game = Rehearsal.resumed(slab, game.landed.walk.moves(), is_hinted: game.is_hinted)
      model.leave_and_come_back()
    }

    if takes_hints and rng.chance(0.1) {
      game.ask_for_hint()
      model.wants_hint = true
      if model.shows_hint() { model.is_hinted = true }
    }

    match rng.below(20) {
      0 => {
        game.step_back()
        model.step_back()
      }
      1..=7 => {
        game.ask(move)
        model.ask(move)
      }
      else => {
        quarters = rng.below(5)
        held = if rng.chance(0.3) { some(move) } else { none }
        before = model.landed.size
        model.wait(quarters, held)
        expect game.advance(F64(quarters) / 4.0, held) == (model.landed.size > before)
        if game.hint == :awaited { game.ask_for_hint() }
        if model.shows_hint() { model.is_hinted = true }
      }
    }

    expect (game.hint is :shown(_)) == model.shows_hint() and game.is_hinted == model.is_hinted
    expect game.landed.walk.moves() == model.landed
    expect game.landed.claimed == model.claims(model.landed)
    expect game.planned.walk.moves() == model.landed + model.waiting
    expect game.beat() == F64(model.landed.size) + F64(model.quarters) / 4.0
    expect game.landed.lit_count() == model.lit(model.landed)
    expect game.landed.stray_count() == model.landed.size - model.lit(model.landed)
    expect (game.award()?.stars else 0) == model.stars()
  }

  model.stars()
}

test "a game on an exhibit agrees with the model" (exhibit: Exhibit, seed: Int) {
  _ = play(exhibit.slab(), seed)
}

type Dance = List<Move> where 1 <= it.size <= 12

test "a game on any slab agrees with the model" (start: Pose, dance: Dance, seed: Int) {
  _ = play(Run.record(start, dance), seed)
}

test "so does one that's left now and then, and come back to" (
  start: Pose,
  dance: Dance,
  seed: Int,
) {
  _ = play(Run.record(start, dance), seed, takes_breaks: true)
}

test "so does one with hints as well" (start: Pose, dance: Dance, seed: Int) {
  _ = play(Run.record(start, dance), seed, takes_breaks: true, takes_hints: true)
}

// The model plays on the first slab, and knows nothing of mirrors.
test "on a mirror image, the opposite turns light just the same prints" (
  start: Pose,
  dance: Dance,
  seed: Int,
) {
  slab = Run.record(start, dance)
  var rng = random.new(seed), moves = List<Move>()
  for move in dance {
    moves.push(Move { ..move, pace: (move.pace + rng.below(21) - 10).clamp(20, 140) })
  }

  opposite = moves.map(move => Move { ..move, turn: -move.turn })
  expect replay(slab.mirrored(), opposite).claimed
    == Model { start, fossils: slab.prints() }.claims(moves)
  _ = play(slab.mirrored(), seed, takes_breaks: true, takes_hints: true)
}

// Its second lap is just beside its first, so most footfalls have two prints to choose from.
test "games on a slab of two laps agree with the model, and end in every way" {
  laps = List.filled_by(8, i => Move { pace: 30 + i, turn: 90 })
  slab = Run.record(Pose { x: 500, y: 400, heading: 0 }, laps)
  endings = List.filled_by(200, seed => play(slab, seed))
  expect [0, 1, 2, 3].all(stars => endings.has(stars))
}
