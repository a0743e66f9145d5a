// The museum's slabs, from the plainest to the most tangled.
import ./gait { Degrees, Move, Pace, Pose, Turn, margin, slab_height, slab_width }
import ./geometry { Point, toward }
import ./run { Run }

pub table Exhibit | title: Str           | caption: Str {
  stroll          | "The Morning Stroll" | "Something wandered along a lake shore, in no hurry at all."
  dash            | "The Dash"           | "The faster it ran, the farther apart its prints fell."
  pirouette       | "The Pirouette"      | "In a tight turn, the outer foot crosses over the inner one."
  eight           | "The Figure Eight"   | "Where a trail crosses itself, trust the way the toes point."
  courtship       | "The Courtship"      | "This one was danced for somebody."
  clover          | "The Clover"         | "A run and a twirl, four times over."
  whirlpool       | "The Whirlpool"      | "It wound itself in, and then had to find a way out."
  tangle          | "The Great Tangle"   | "For a century, this was thought to be the work of a whole herd."
}

pub fn Exhibit.slab(self) -> Run {
  match self {
    :stroll => centered(345, phrase([
      (80, 0), (80, 0), (80, 15), (80, 30), (80, 15), (80, -30), (80, -30), (80, -15),
    ]))
    :dash => centered(0, phrase([
      (60, 0), (100, 0), (140, 0), (140, 15), (120, 45), (100, 45), (100, 45), (140, 30), (140, 0),
      (100, 0), (60, 0),
    ]))
    :pirouette => centered(345, phrase([
      (120, 15), (120, -15), (140, 0), (80, -45), (40, -60), (60, -90), (80, -90), (100, -45),
      (120, -15), (120, 0), (100, 15),
    ]))
    :eight => centered(315, phrase([
      (120, 0), (120, 15), (100, 60), (100, 60), (100, 60), (100, 60), (120, 15), (140, 0),
      (120, 0), (120, -15), (100, -60), (100, -60), (100, -60), (100, -60), (100, -30),
    ]))
    :courtship => centered(315, phrase([
      (140, 0), (140, 0), (100, -30), (80, -45), (80, -60), (80, -45), (60, -15), (60, 90),
      (60, 45), (60, -60), (80, -45), (80, -60), (100, -30), (140, -15), (140, 0),
    ]))
    :clover =>
      centered(0, repeated(4, [(140, 0), (140, 0), (80, 60), (60, 75), (60, 75), (80, 60)]))
    :whirlpool => centered(0, phrase([
      (140, 15), (140, 30), (140, 45), (140, 45), (140, 30), (140, 30), (100, 30), (120, 45),
      (100, 30), (80, 45), (120, 60), (80, 60), (60, 75), (60, 60), (80, -15), (60, -60),
      (120, -75), (140, -45), (140, -45), (140, -45), (140, 0), (120, 15),
    ]))
    :tangle =>
      centered(0, repeated(5, [(140, 0), (120, -15), (100, 60), (60, 90), (80, 75), (120, 15)]))
  }
}

pub fn Exhibit.next(self) -> Exhibit? { Exhibit.all.get(Int(self) + 1) }

fn phrase(moves: [(Pace, Turn)]) -> List<Move> { moves.map(((pace, turn)) => Move { pace, turn }) }

fn repeated(times: Int, moves: [(Pace, Turn)]) -> List<Move> {
  var dance = List<Move>()
  for _ in 0..times { dance.append(phrase(moves)) }
  dance
}

// Records a dance, from whichever start puts it in the middle of the slab.
pub fn centered(heading: Degrees, moves: [Move]) -> Run {
  var here = Point { x: 0.0, y: 0.0 }, angle = F64(heading)
  var least = here, most = here
  for move in moves {
    here += toward(angle + F64(move.turn) / 2.0) * F64(move.pace)
    angle += F64(move.turn)
    least = Point { x: min(least.x, here.x), y: min(least.y, here.y) }
    most = Point { x: max(most.x, here.x), y: max(most.y, here.y) }
  }

  start = (Point { x: F64(slab_width), y: F64(slab_height) } - least - most) / 2.0
  x = start.x.round().to_int_clamped(margin, slab_width - margin)
  y = start.y.round().to_int_clamped(margin, slab_height - margin)
  Run.record(Pose { x, y, heading }, moves)
}
