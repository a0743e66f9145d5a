// The footprints on a slab.
import ./attempt { Attempt }
import ./drawing { placed, placed_on }
import ./framing
import ./gait { Print }
import ./geometry { Place, Point }
import ./labels { Spot, spots_for }
import ./layering { layers }
import ./piles { middle, piles }

// A right foot. The small spur is on the inside, which tells the two feet apart without color.
pub const foot_shape = "M-19 0C-19-4-16-6-13-7L-14-17-7-9C0-12 8-18 18-19C13-12 6-9 3-5C12-6 21-4 29 0C21 4 12 6 3 5C7 9 15 13 20 21C8 20-2 13-10 9C-15 8-19 5-19 0Z"

pub view Fossils(attempt: Attempt) {
  live order = layers(attempt)

  // A print that lights is drawn afresh. Moving it could move others, and replay their ripples.
  for i in @order key (i, attempt.is_lit(i)) {
    <Fossil print={attempt.slab.steps[i].print} is_lit={attempt.is_lit(i)}/>
  }
}

pub view Fossil(print: Print, is_lit: Bool) {
  live transform = placed_on(print.side, print.place())

  <g class="fossil {print.side.name}" class.lit={is_lit}>
    if is_lit {
      <circle class="halo" cx={print.x} cy={print.y} r="52"/>
      <circle class="ripple" cx={print.x} cy={print.y} r="70"/>
    }
    <path class="lip" d={foot_shape} transform="translate(1.2 2) {@transform}"/>
    <path class="shade" d={foot_shape} transform="translate(-1 -1.6) {@transform}"/>
    <path class="hollow" d={foot_shape} transform={@transform}/>
  </g>
}

// Marks the print that a hint points to. It's wide enough to go around a pile's number.
pub view Ring(print: Print) {
  <circle class="ring" cx={print.x} cy={print.y} r="40"/>
}

// Says how many prints each pile holds. A number that has had to move has a line to its pile.
pub view PileNumbers(prints: [Print]) {
  live heaped = piles(prints).filter(pile => pile.size > 1)
  live homes = @heaped.map(pile => middle(pile))
  live spots = spots_for(@homes, framing.text_room)

  for i, spot in @spots key i {
    home = @homes[i]
    if spot != (Spot { x: home.x, y: home.y }) {
      <path class="leader" d="M{home.x} {home.y}L{spot.x} {spot.y}"/>
    }
  }
  for i, spot in @spots key i {
    count = "×{@heaped[i].size}"
    point = Point { x: F64(spot.x), y: F64(spot.y) }

    // With its length given, it keeps to its room in any font.
    <text
      class="pile"
      font-size={framing.font_size}
      textLength={count.char_count() * framing.font_size * 55 / 100}
      lengthAdjust="spacingAndGlyphs"
      transform={placed(Place { point, angle: framing.upright })}
    >
      {count}
    </text>
  }
}

// The gradients that a lit print's halo is filled with.
pub view Glows() {
  <defs>
    <radialGradient id="left-glow" class="left"><GlowStops/></radialGradient>
    <radialGradient id="right-glow" class="right"><GlowStops/></radialGradient>
  </defs>
}

view GlowStops() {
  <stop offset="0" stop-opacity="0.55"/>
  <stop offset="1" stop-opacity="0"/>
}

// The dusty marks of the footfalls that claimed nothing.
pub view Scuffs(attempt: Attempt) {
  for i, step in attempt.walk.steps key i {
    if attempt.claimed.get(i) is some(none) {
      <path
        class="scuff"
        d={foot_shape}
        transform={placed_on(step.print.side, step.print.place())}
      />
    }
  }
}
