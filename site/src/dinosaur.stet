// The animal, seen from above. It's a skeleton at first, and fills out as it comes to life.
import ./drawing { curve, pair, placed, placed_on }
import ./gait { Side }
import ./geometry { Place, Point }
import ./posture { Leg, Posture, tail_joints }
import ./prints { foot_shape }

// Half the body's width at each joint of the spine.
const girths = [
  2.0, 3.0, 3.5, 4.0, 4.5, 5.0, 6.0, 7.0, 8.0, 9.5, 11.0, 13.5, 16.5, 20.0, 23.0, 25.0, 25.0, 23.0,
  19.0, 13.0, 9.0, 8.0, 8.0,
]

const shoulders = tail_joints + 4
const feather = "M0 0C12-4 34-10 50-5Q58 0 50 5C34 10 12 4 0 0Z"

// `life` goes from 0 for bare bones to 1 for full plumage.
pub view Dinosaur(posture: Posture, life: F64, display: F64) {
  <g class="dinosaur">
    <path class="shadow" d={outline(posture.spine)} transform="translate(9 14)"/>
    for leg in posture.legs { <Foot leg={leg}/> }
    if life < 0.99 { <Skeleton posture={posture}/> }
    <g class="flesh" opacity={life.to_fixed(2)}><Flesh posture={posture} display={display}/></g>
  </g>
}

fn outline(spine: [Place], scale: F64 = 1.0) -> Text {
  var edge = List<Point>()
  for i, joint in spine { edge.push(joint.offset(0.0, girths[i] * scale)) }
  for i, joint in reverse spine { edge.push(joint.offset(0.0, -girths[i] * scale)) }
  "{curve(edge)}Z"
}

fn thigh(leg: Leg) -> Text { "M{pair(leg.hip)}L{pair(leg.knee)}" }
fn shin(leg: Leg) -> Text { "M{pair(leg.knee)}L{pair(leg.foot.offset(-11.0, 0.0))}" }

view Foot(leg: Leg) {
  <path
    class="foot {leg.side.name}"
    d={foot_shape}
    transform="{placed_on(leg.side, leg.foot)} scale({(0.85 + 0.3 * leg.lift).to_fixed(2)})"
  />
}

view Skeleton(posture: Posture) {
  <g class="skeleton">
    for leg in posture.legs {
      <path d={thigh(leg)} stroke-width="6"/>
      <path d={shin(leg)} stroke-width="4"/>
      <circle class="solid" cx={leg.knee.x} cy={leg.knee.y} r="4.5"/>
    }
    for i, joint in posture.spine key i {
      <g transform={placed(joint)}><Vertebra girth={girths[i]}/></g>
    }
    for side in Side.all {
      <path
        d="M4 4L0 24 16 30M27 25 16 30 29 31M16 30 26 37"
        transform={placed_on(side, posture.spine[shoulders])}
      />
    }
    <path
      class="solid pelvis"
      d="M9-13Q-2-20-16-10L-9 0-16 10Q-2 20 9 13L5 0Z"
      transform={placed(posture.spine[tail_joints])}
    />
    <g transform={placed(posture.spine[girths.size - 1])}>
      <path class="solid" d="M0-7Q4-15 15-12L40-5Q46 0 40 5L15 12Q4 15 0 7Z"/>
      <path class="sockets" d="M10-7l4 .5M10 7l4-.5" stroke-width="6"/>
      <path class="sockets" d="M23-5l7 1.5M23 5l7-1.5M38-2h1M38 2h1" stroke-width="2.4"/>
    </g>
  </g>
}

view Vertebra(girth: F64) {
  <path d="M{-girth * 0.45} {-girth * 0.85}Q{girth * 0.45} 0 {-girth * 0.45} {girth * 0.85}"/>
  <ellipse class="solid" rx="4.8" ry={1.8 + girth * 0.1}/>
}

view Flesh(posture: Posture, display: F64) {
  for leg in posture.legs {
    <path class="shin" d={shin(leg)}/>
    <path class="thigh" d={thigh(leg)}/>
  }
  <g class="tail-fan" transform={placed(posture.spine[1])}>
    for i, rank in [-3.0, 3.0, -2.0, 2.0, -1.0, 1.0, 0.0] key i {
      <g transform="rotate({180.0 + rank * (6.0 + 17.0 * display)}) scale({1.15 - rank.abs() * 0.07})">
        <Feather/>
      </g>
    }
  </g>
  for side in Side.all {
    <g transform={placed_on(side, posture.spine[shoulders])}><Wing display={display}/></g>
  }
  <path class="hide" d={outline(posture.spine)}/>
  <path class="back" d={outline(posture.spine, scale: 0.55)}/>
  for i in 2..shoulders + 2 by 2 {
    half = girths[i] * 0.8
    <path class="stripe" d="M4 0L-7 {half}L-3 0L-7 {-half}Z" transform={placed(posture.spine[i])}/>
  }
  <g transform={placed(posture.spine[girths.size - 1])}><Head/></g>
}

view Wing(display: F64) {
  for i in 0..6 {
    rank = F64(i)
    <g transform="translate({rank * 2.0 - 6.0} {14.0 + rank * (1.0 + 2.5 * display)}) rotate({168.0 - rank * 3.0 - display * (18.0 + rank * 13.0)}) scale({0.65 + display * (0.2 + rank * 0.06)})">
      <Feather/>
    </g>
  }
  <path class="arm" d="M-4 12L4 {19.0 + 13.0 * display}"/>
}

view Feather() {
  <path class="feather" d={feather}/>
  <ellipse class="eyespot" cx="44" rx="5" ry="3.2"/>
}

view Head() {
  <path class="hide" d="M-5-7Q3-17 16-14L41-7Q49 0 41 7L16 14Q3 17-5 7"/>
  <path class="crest" d="M-16 0Q8-9 34 0Q8 9-16 0Z"/>
  <ellipse class="eye" cx="15" cy="-10" rx="3.6" ry="2.6"/>
  <ellipse class="eye" cx="15" cy="10" rx="3.6" ry="2.6"/>
}
