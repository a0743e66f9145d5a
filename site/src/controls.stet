// The tally of lit prints, and the controls for steering.
import browser
import icons { Icon }

import ./aim
import ./coach { is_any_in_reach, judge }
import ./double_click
import ./gait { Move, fastest, slowest, tightest }
import ./game { Tempo }

pub view Tally() {
  live attempt = game.rehearsal.landed
  live total = @attempt.slab.steps.size

  <div class="tally">
    <p role="status"><strong>"{@attempt.lit_count()} of {@total}"</strong>" prints lit"</p>
    <p class="strays muted">{@attempt.stray_count().with_noun("stray step", "stray steps")}</p>
    <progress aria-label="Prints lit" value={@attempt.lit_count()} max={@total}></progress>
  </div>
}

pub view Advice() {
  live planned = game.rehearsal.planned
  live foot = @planned.walk.end().footfall(aim.move)

  // This follows `planned` alone, so it's worked out once a step, and not on every frame.
  live is_stuck = not @planned.is_matched() and not is_any_in_reach(@planned)

  <p class="advice {@foot.side.name}" class.stuck={@is_stuck} aria-live="polite">
    if @planned.is_matched() {
      <span>"Here comes the last step."</span>
    } else {
      <strong>
        "Next is the {@foot.side.name} foot"
        if aim.move.crosses(@foot.side) { ", crossing over" }
      </strong>
      if @is_stuck {
        <span>"No print is in reach. Step back, or take a hint."</span>
      } else {
        <span>{judge(@planned, @foot).advice}</span>
      }
    }
  </p>
}

pub fn describe_turn(turn: Int) -> Text {
  if turn == 0 { return "straight" }
  if turn < 0 { "{-turn}° left" } else { "{turn}° right" }
}

pub view Controls() {
  live is_at_start = game.rehearsal.planned.claimed.is_empty()

  <div class="sliders" on.mount={double_click.guard_sliders(element)}>
    <label for="pace">"Pace"</label>
    <input
      id="pace"
      type="range"
      min={slowest}
      max={fastest}
      value={aim.move.pace}
      on.input={aim.set(Move { ..aim.move, pace: value })}
    />
    <span class="reading">"{aim.move.pace} cm"</span>
    <label for="turn">"Turn"</label>
    <input
      id="turn"
      type="range"
      min={-tightest}
      max={tightest}
      value={aim.move.turn}
      on.input={aim.set(Move { ..aim.move, turn: value })}
    />
    <span class="reading">{describe_turn(aim.move.turn)}</span>
  </div>
  <div class="buttons {double_click.guarded}">
    <button class="primary" disabled={not game.rehearsal.can_go_on()} on.click={game.step()}>
      <Icon name={icons.footprints}/>"Step"
    </button>
    <button disabled={@is_at_start} on.click={game.step_back()}>
      <Icon name={icons.undo_2}/>"Step back"
    </button>
    <button disabled={@is_at_start and not game.rehearsal.is_hinted} on.click={game.start_over()}>
      <Icon name={icons.rotate_ccw}/>"Start over"
    </button>
  </div>
  if game.rehearsal.offers_hints() { <Hints/> }
  <div class="row">
    <span class="muted">"Beat"</span>
    <div class="segmented end" role="group" aria-label="Beat">
      for tempo in Tempo.all {
        <button aria-pressed={tempo == game.tempo} on.click={game.set_tempo(tempo)}>
          {tempo.label}
        </button>
      }
    </div>
  </div>
}

view Hints() {
  <div class="hint">
    <button on.click={game.ask_for_hint()}><Icon name={icons.lightbulb}/>"Hint"</button>
    <div class="answer" aria-live="polite">
      match game.rehearsal.hint {
        :unasked if game.rehearsal.is_hinted => <p class="muted">
          "This walk has had a hint, so it earns one star at most."
        </p>
        :unasked => <p class="muted">"With a hint, this walk earns one star at most."</p>
        :awaited => <p>"The hint will come once your steps have landed."</p>
        :shown(:onward(lead)) if aim.move == lead.move => <p>
          "The ringed print is next, and you're aimed at it."
        </p>
        :shown(:onward(_)) => <p>"The ringed print is next. Ask again to aim at it."</p>
        :shown(:back(steps)) => {
          <p>"No way on was found."</p>
          <button on.click={game.step_back(times: steps)}>
            "Go back {steps.with_noun("step", "steps")}"
          </button>
        }
      }
    </div>
  </div>
}
