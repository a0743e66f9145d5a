// The slab, with everything that's drawn on it.
import ./aim
import ./coach { judge }
import ./dinosaur { Dinosaur }
import ./double_click
import ./drawing { curve, placed, placed_on }
import ./framing
import ./gait { Pose }
import ./game
import ./geometry { Place }
import ./pointer
import ./posture { Posture }
import ./prints { Fossil, Fossils, Glows, PileNumbers, Ring, Scuffs, foot_shape }
import ./recital { Dance }
import ./stone { Stone }

pub view Stage() {
  <div class="stage" class.dusk={game.show is not none}>
    <Stone is_wet={game.is_in_mud}/>
    <svg
      class="scene {double_click.guarded}"
      viewBox="0 0 {framing.width} {framing.height}"
      role="img"
      aria-label="A dinosaur on a slab of footprints"
      on.pointermove={pointer.handle(:moved, event)}
      on.pointerdown={pointer.handle(:down, event)}
      on.pointerup={pointer.handle(:up, event)}
      on.pointercancel={pointer.handle(:gone, event)}
      on.pointerleave={pointer.handle(:gone, event)}
    >
      <Glows/>
      <g transform={framing.transform}>
        if game.show is some(show) { <Dance show={show}/> } else { <Walk/> }
      </g>
    </svg>
  </div>
}

view Walk() {
  live attempt = game.rehearsal.landed
  live planned = game.rehearsal.planned

  // On stone, the flesh stays thin enough to see the prints through.
  live life = if game.is_in_mud {
    1.0
  } else {
    0.6 * F64(@attempt.lit_count()) / F64(@attempt.slab.steps.size)
  }

  if game.is_in_mud {
    for i, print in @attempt.walk.prints() key i { <Fossil print={print} is_lit={false}/> }
  } else {
    <Scuffs attempt={@attempt}/>
    <Fossils attempt={@attempt}/>
  }
  <Dinosaur
    posture={Posture(@planned.walk, game.rehearsal.beat(), game.poise)}
    life={@life}
    display={game.poise.display}
  />
  if game.rehearsal.hint is :shown(:onward(lead)) {
    <Ring print={@attempt.slab.steps[lead.fossil].print}/>
  }
  if game.rehearsal.can_go_on() {
    <Aim from={@planned.walk.end()}/>
  }

  // These come last, so that nothing covers them.
  <PileNumbers prints={@attempt.dark_prints()}/>
}

// Shows where the next foot would land.
view Aim(from: Pose) {
  live foot = from.footfall(aim.move)
  live course = List.filled_by(7, i => from.during(aim.move, F64(i) / 6.0).point)

  <g class="aim {@foot.side.name}" class.fit={judge(game.rehearsal.planned, @foot) == :fit}>
    <path class="course" d={curve(@course + [@foot.place().offset(-22.0, 0.0)])}/>
    <path
      class="outline"
      d={foot_shape}
      transform="{placed_on(@foot.side, @foot.place())} scale(1.1)"
    />
  </g>
  if aim.lure is some(point) {
    <Dragonfly place={Place { point, angle: (point - from.place().point).angle() }}/>
  }
}

view Dragonfly(place: Place) {
  <g class="dragonfly" transform={placed(place)}>
    <path class="wings" d="M2 0C16-26 0-28 2 0C0 28 16 26 2 0M-1 0C0-26-15-22-1 0C-15 22 0 26-1 0"/>
    <path d="M6 0H-17" stroke-width="2.5"/>
    <circle cx="7" r="2.5"/>
  </g>
}
