// A slab as a piece of an address. It holds the start and the moves and no prints, so whatever a
// link says, its slab is recorded afresh by the walking model, and can be matched.
import codec

import ./gait { Degrees, HipX, HipY, Move, Pace, Pose, Turn, tightest }
import ./run { Run }

pub const fewest_steps = 4
pub const most_steps = 40

// Every dance starts on the left foot, so that isn't written.
pub fn encode(slab: Run) -> Text {
  var bytes = List<u8>()
  bytes.put_be16(u16(slab.start.x))
  bytes.put_be16(u16(slab.start.y))
  bytes.put_be16(u16(slab.start.heading))
  for move in slab.moves() { bytes.extend([u8(move.pace), u8(move.turn + tightest)]) }
  codec.hex(bytes)
}

pub fn decode(code: Str) -> Run? {
  bytes = try codec.from_hex(code)
  start = Pose {
    x: try HipX.of(try bytes.be16(0)),
    y: try HipY.of(try bytes.be16(2)),
    heading: try Degrees.of(try bytes.be16(4)),
  }

  var moves = List<Move>()
  for pair in bytes[6..].chunks(2) {
    [pace, turn] = pair else return none
    moves.push(Move { pace: try Pace.of(pace), turn: try Turn.of(Int(turn) - tightest) })
  }

  if moves.size < fewest_steps or moves.size > most_steps { return none }
  Run.record(start, moves)
}
