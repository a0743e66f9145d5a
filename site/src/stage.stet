// The slab with everything on it, and the pointer that leads the animal across it.
import browser

import ./coach { judge }
import ./dinosaur { Dinosaur }
import ./double_click
import ./drawing { curve, placed, placed_on }
import ./framing
import ./gait { Pose }
import ./game
import ./geometry { Place }
import ./mouse
import ./posture { Posture }
import ./prints { Fossil, Fossils, Glows, PileNumbers, Ring, Scuffs, foot_shape }
import ./recital { Dance }
import ./stone { Stone }
import ./touch { Touch }

var touch = Touch()

pub view Stage() {
  <div class="stage" class.dusk={game.show is not none}>
    <Stone is_wet={game.is_in_mud}/>
    <svg
      class="scene"
      viewBox="0 0 {framing.width} {framing.height}"
      role="img"
      aria-label="A dinosaur on a slab of footprints"
      on.pointermove={lead(event)}
      on.pointerdown={press(event)}
      on.pointerup={release(event)}
      on.pointercancel={abandon(event)}
      on.pointerleave={abandon(event)}
    >
      <Glows/>
      <g transform={framing.transform}>
        if game.show is some(show) { <Dance show={show}/> } else { <Walk/> }
      </g>
    </svg>
  </div>
}

fn lead(event: PointerEvent) {
  is_aiming = if event.touch { @touch.is_steered_by(event.id) } else { mouse.stir(event) }
  if is_aiming { game.lead_to(framing.point_under(event)) }
}

// A mouse aims by hovering, and pressing it takes the step that's shown, whatever aimed that. A
// finger can't hover, so it aims while it's down, and steps when it's lifted. Sliding it off the
// slab first calls the step off, and so does a second finger.
fn press(event: PointerEvent) {
  if double_click.is_second(event) { return }

  if event.touch {
    // A lift that was never reported mustn't call off every touch after it.
    if is_only_finger(event) { @touch = Touch() }
    @touch.put_down(event.id)
    game.drop_lure()
  }

  // Some pens can't hover either.
  if event.touch or (event.pen and game.lure is none) { lead(event) }
  if not event.touch and event.button == 0 { game.hold(:mouse_button) }
}

// Whether no other finger was anywhere on the screen when this one came down.
fn is_only_finger(event: PointerEvent) -> Bool {
  browser.event_of(event.handle)?.as<browser.PointerEvent>()?.is_primary == true
}

fn release(event: PointerEvent) {
  if not event.touch { return game.let_go(:mouse_button) }

  is_on_slab = 0.0 <= event.x <= event.width and 0.0 <= event.y <= event.height
  if @touch.is_steered_by(event.id) and is_on_slab and game.lure is not none { game.step() }
  abandon(event)
}

fn abandon(event: PointerEvent) {
  if event.touch { @touch.lift(event.id) } else { game.let_go(:mouse_button) }
  game.drop_lure()
}

view Walk() {
  live attempt = game.rehearsal.landed
  live planned = game.rehearsal.planned

  // On stone, the flesh stays thin enough to see the prints through.
  live life = if game.is_in_mud {
    1.0
  } else {
    0.6 * F64(@attempt.lit_count()) / F64(@attempt.slab.steps.size)
  }

  if game.is_in_mud {
    for i, print in @attempt.walk.prints() key i { <Fossil print={print} is_lit={false}/> }
  } else {
    <Scuffs attempt={@attempt}/>
    <Fossils attempt={@attempt}/>
  }
  <Dinosaur
    posture={Posture(@planned.walk, game.rehearsal.beat(), game.poise)}
    life={@life}
    display={game.poise.display}
  />
  if game.rehearsal.hint is :shown(:onward(lead)) {
    <Ring print={@attempt.slab.steps[lead.fossil].print}/>
  }
  if game.rehearsal.can_go_on() {
    <Aim from={@planned.walk.end()}/>
  }

  // These come last, so that nothing covers them.
  <PileNumbers prints={@attempt.dark_prints()}/>
}

// Shows where the next foot would land.
view Aim(from: Pose) {
  live foot = from.footfall(game.aim)
  live course = List.filled_by(7, i => from.during(game.aim, F64(i) / 6.0).point)

  <g class="aim {@foot.side.name}" class.fit={judge(game.rehearsal.planned, @foot) == :fit}>
    <path class="course" d={curve(@course + [@foot.place().offset(-22.0, 0.0)])}/>
    <path
      class="outline"
      d={foot_shape}
      transform="{placed_on(@foot.side, @foot.place())} scale(1.1)"
    />
  </g>
  if game.lure is some(point) {
    <Dragonfly place={Place { point, angle: (point - from.place().point).angle() }}/>
  }
}

view Dragonfly(place: Place) {
  <g class="dragonfly" transform={placed(place)}>
    <path class="wings" d="M2 0C16-26 0-28 2 0C0 28 16 26 2 0M-1 0C0-26-15-22-1 0C-15 22 0 26-1 0"/>
    <path d="M6 0H-17" stroke-width="2.5"/>
    <circle cx="7" r="2.5"/>
  </g>
}
