// The performance as it's drawn on the slab, and the program that goes beside it.
import icons { Icon }

import ./controls { describe_turn }
import ./dinosaur { Dinosaur }
import ./drawing { curve, pair, placed }
import ./framing
import ./gait { Move }
import ./game
import ./geometry { Place, Point, toward }
import ./performance { Performance }
import ./prints { Fossil }
import ./rehearsal { Award }

pub view Dance(show: Performance) {
  live done = show.steps_done()

  <path class="figure" d={curve(show.figure())}/>
  for i, step in show.slab.steps key i {
    <Fossil print={step.print} is_lit={i < @done}/>
    if i < @done {
      <text
        class="order"
        transform={placed(Place { ..step.print.place(), angle: framing.upright })}
      >
        "{i + 1}"
      </text>
    }
  }
  <Ribbon points={show.ribbon()}/>
  <g class="dancer"><Dinosaur posture={show.posture()} life={1.0} display={show.poise.display}/></g>
}

// Each strand is shorter and wider than the last, so together they taper away from the tail.
view Ribbon(points: [Point]) {
  for strand in 0..8 {
    <path class="ribbon" d={curve(points[points.size * strand / 8..])} stroke-width={1 + strand}/>
  }
}

pub view Program(show: Performance, award: Award, is_hinted: Bool) {
  <div role="status">
    <h3>"Dance recovered"</h3>
    <ul class="awards">
      for possible in Award.all {
        is_earned = possible.stars <= award.stars
        <li class.earned={is_earned}>
          <span role="img" aria-label={if is_earned { "Earned" } else { "Not earned" }}>
            if is_earned { "★" } else { "☆" }
          </span>
          <strong>{possible.title}</strong>
          <small>
            {possible.condition}
            if is_hinted and not is_earned { " Missed because you took a hint." }
          </small>
        </li>
      }
    </ul>
  </div>
  <ol class="score" aria-label="The dance's speeds and turns">
    for i, step in show.slab.steps key i {
      <li class={step.print.side.name} class.danced={i < show.steps_done()}>
        <Glyph move={step.move}/>
      </li>
    }
  </ol>
  <details>
    <summary>"Speeds and turns"</summary>
    <ol class="moves">
      for i, step in show.slab.steps key i { <li>{describe(step.move)}</li> }
    </ol>
  </details>
  <div class="encore">
    <button on.click={game.perform()}><Icon name={icons.play}/>"Watch again"</button>
    <button on.click={game.start_over()}><Icon name={icons.rotate_ccw}/>"Try again"</button>
  </div>
}

fn describe(move: Move) -> Text { "{move.pace} cm, {describe_turn(move.turn)}" }

// An arrow that's as long as a move's pace, and as bent as its turn.
view Glyph(move: Move) {
  live label = describe(move)
  length = 7.0 + F64(move.pace) / 7.0
  half = toward(F64(move.turn) / 2.0 - 90.0) * (length / 2.0)
  bend = Point { x: 0.0, y: -length * 0.6 } - half

  <svg viewBox="-16 -16 32 32" role="img" aria-label={@label} data-tip={@label}>
    <path d="M{pair(-half)}Q{pair(bend)} {pair(half)}"/>
    <path
      d="M-4-4L0 0-4 4"
      transform={placed(Place { point: half, angle: F64(move.turn) - 90.0 })}
    />
  </svg>
}
