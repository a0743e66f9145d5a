// A slab as a piece of an address. It holds the start and the moves and no prints, so whatever a
// link says, its slab is recorded afresh by the walking model, and can be matched.
import codec

import ./gait { Degrees, HipX, HipY, Move, Pace, Pose, Turn, tightest }
import ./run { Run, moves_settle_a_run }

pub const fewest_steps = 4
pub const most_steps = 40

// The format, which can't change without breaking the links that people have sent. Every dance
// starts on the left foot, so that isn't written. A mirror image is sent as its first slab's link.
spec fn spells(bytes: [u8], slab: Run) -> Bool {
  bytes.size == 6 + 2 * slab.steps.size
    and number_at(bytes, 0) == slab.start.x
    and number_at(bytes, 2) == slab.start.y
    and number_at(bytes, 4) == slab.start.heading
    and every i in 0..slab.steps.size { is_move_at(bytes, i, slab.steps[i].move) }
}

spec fn number_at(bytes: [u8], at: Int) -> Int { Int(bytes[at]) * 256 + Int(bytes[at + 1]) }

spec fn is_move_at(bytes: [u8], i: Int, move: Move) -> Bool {
  Int(bytes[6 + 2 * i]) == move.pace and Int(bytes[7 + 2 * i]) == move.turn + 120
}

spec fn is_well_formed(bytes: [u8]) -> Bool {
  steps = (bytes.size - 6) / 2
  bytes.size % 2 == 0
    and 4 <= steps <= 40
    and 70 <= number_at(bytes, 0) <= 1030
    and 70 <= number_at(bytes, 2) <= 710
    and number_at(bytes, 4) < 360
    and every i in 0..steps { 20 <= bytes[6 + 2 * i] <= 140 and bytes[7 + 2 * i] <= 240 }
}

pub fn encode(slab: Run) -> Text {
  claim codec.hex_decoded(result) is some(written) and spells(written, slab)

  var bytes = List<u8>()
  bytes.put_be16(u16(slab.start.x))
  bytes.put_be16(u16(slab.start.y))
  bytes.put_be16(u16(slab.start.heading))
  for at, move in slab.moves() {
    invariant bytes.size == 6 + 2 * at
    invariant every i in 0..at { is_move_at(bytes, i, slab.steps[i].move) }

    bytes.extend([u8(move.pace), u8(move.turn + tightest)])
  }

  codec.hex(bytes)
}

pub fn decode(code: Str) -> Run? {
  claim never panics
  claim (result is not none)
    == (codec.hex_decoded(code) is some(written) and is_well_formed(written))
  claim if result is some(slab) {
    codec.hex_decoded(code) is some(written) and spells(written, slab)
  }

  // No link gives a slab without prints, which the page would take for mud.
  claim if result is some(slab) { 4 <= slab.steps.size <= 40 and slab.start.next_foot == :left }
  claim if result is some(slab) { not slab.start.is_mirrored }

  bytes = try codec.from_hex(code)
  start = Pose {
    x: try HipX.of(try bytes.be16(0)),
    y: try HipY.of(try bytes.be16(2)),
    heading: try Degrees.of(try bytes.be16(4)),
  }

  var moves = List<Move>()
  if bytes.size % 2 != 0 { return none }
  for at in 0..(bytes.size - 6) / 2 {
    invariant moves.size == at and every i in 0..at { is_move_at(bytes, i, moves[i]) }

    (pace, turn) = (bytes[6 + 2 * at], bytes[7 + 2 * at])
    moves.push(Move { pace: try Pace.of(pace), turn: try Turn.of(Int(turn) - tightest) })
  }

  if moves.size < fewest_steps or moves.size > most_steps { return none }
  Run.record(start, moves)
}

// Whoever opens a link gets the slab that it was made from.
pub proof fn gives_back_its_slab(slab: Run) {
  require 4 <= slab.steps.size <= 40 and slab.start.next_foot == :left
  require not slab.start.is_mirrored
  claim decode(encode(slab)) == some(slab)

  if decode(encode(slab)) is some(opened) { moves_settle_a_run(opened, slab) }
}
