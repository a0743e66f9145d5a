// Turns points and places into the text of SVG's attributes.
import ./gait { Side }
import ./geometry { Place, Point }

pub fn pair(point: Point) -> Text { "{point.x.to_fixed(1)} {point.y.to_fixed(1)}" }

// Shapes are drawn at the origin, facing along the x axis. This transform puts one in its place.
pub fn placed(place: Place) -> Text {
  "translate({pair(place.point)}) rotate({place.angle.to_fixed(1)})"
}

// Feet and wings are drawn for the right side, and mirrored for the left.
pub fn placed_on(side: Side, place: Place) -> Text {
  "{placed(place)} scale(1 {side.sign.to_fixed(0)})"
}

// A line from the first point to the last, which rounds the corners between them.
pub fn curve(points: [Point]) -> Text {
  first = points.first() else return ""
  var path = "M{pair(first)}"
  for i in 1..points.size - 1 {
    path.add("Q{pair(points[i])} {pair((points[i] + points[i + 1]) / 2.0)}")
  }

  "{path}L{pair(points[points.size - 1])}"
}

expect curve([]) == ""

expect curve([Point { x: 0.0, y: 0.0 }, Point { x: 4.0, y: 0.0 }, Point { x: 4.0, y: 6.0 }])
  == "M0.0 0.0Q4.0 0.0 4.0 3.0L4.0 6.0"
