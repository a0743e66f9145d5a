// The state of play, and the frame loop that moves it on.
import router

import ./aim
import ./collection { Exhibit }
import ./mud
import ./performance { Performance }
import ./posture { Poise }
import ./progress
import ./rehearsal { Rehearsal }
import ./saving
import ./sound
import ./venue { Venue, parameter }

pub table Tempo | label: Str | seconds_a_beat: F64 {
  slow          | "Slow"     | 1.6
  steady        | "Steady"   | 0.9
  quick         | "Quick"    | 0.55
}

live asked_for = Venue.read(router.query(parameter) else Exhibit.stroll.name)
pub live is_link_damaged = @asked_for is none
pub live venue = @asked_for else Venue.exhibit(:stroll)

pub var rehearsal = saving.as_it_was_left(@venue)
pub var show: Performance? = none
pub var tempo = Tempo.steady
pub var poise = Poise {}

pub live is_in_mud = @rehearsal.landed.slab.is_mud()

// The animal keeps walking while any of these is held down.
pub type Hold = space_bar | mouse_button
var holds = Set<Hold>()

// There's a performance just when the slab has been matched, and it's of that slab.
tested claim @show?.slab == @rehearsal.award().map(_ => @rehearsal.landed.slab)

// A mirror image's walk is never left under way at the first slab's address, to be saved there.
tested claim @rehearsal.landed.slab.start.is_mirrored
  == (@venue is :mirrored_exhibit(_) | :mirrored_find(_))

pub fn set_tempo(chosen: Tempo) { @tempo = chosen }

pub fn step() {
  // A finger that was down before the question came up can still be lifted behind it.
  if start_over.running { return }

  sound.wake()
  @rehearsal.ask(aim.move)
}

pub fn hold(what: Hold) {
  step()
  _ = @holds.add(what)
}

pub fn let_go(what: Hold) { _ = @holds.swap_remove(what) }
fn stop_walking() { @holds.clear() }

pub fn step_back(times: Int = 1) {
  stop_walking()
  for _ in 0..times { @rehearsal.step_back() }
}

pub fn ask_for_hint() {
  if not @rehearsal.offers_hints() { return }

  stop_walking()
  match @rehearsal.hint {
    :unasked => @rehearsal.ask_for_hint()
    :shown(:onward(lead)) => aim.set(lead.move)
    :shown(:back(_)) | :awaited => {}
  }
}

// A slab can be walked again, but a dance in the mud would be gone for good, so that asks first.
pub action start_over() {
  skip if running

  stop_walking()
  steps = @rehearsal.planned.claimed.size
  if @is_in_mud and steps > 0 and not await mud.ask_to_wipe(steps) { return }
  begin(Rehearsal(@venue.slab()))
}

fn begin(take rehearsal: Rehearsal) {
  stop_walking()
  aim.reset()
  @rehearsal = rehearsal
  @show = none
}

pub fn perform() {
  played = @rehearsal
  if played.award() is not none { @show = Performance(played.landed) }
}

task follow_address {
  restart on @venue

  begin(saving.as_it_was_left(@venue))
}

// Back can bring the whole page out of the browser's cache, after the tab has walked on in another.
task follow_the_cache {
  loop {
    await Window.wait_for(["pagehide"])
    await Window.wait_for(["pageshow"])
    if @show is none { begin(saving.as_it_was_left(@venue)) }
  }
}

// A key that's let go in another window is never reported.
task let_go_on_leaving {
  loop {
    await Window.wait_for(["blur", "visibilitychange"])
    stop_walking()
  }
}

task animate {
  var last_frame = await Window.next_frame()
  loop {
    now = await Window.next_frame()

    // A hidden tab gets no frames, so a long gap counts as a short one.
    seconds = min(now - last_frame, 100.0) / 1000.0
    if @show is none { rehearse(seconds) } else { dance(seconds) }
    last_frame = now
  }
}

fn rehearse(seconds: F64) {
  beats = seconds / @tempo.seconds_a_beat
  if @rehearsal.advance(beats, if @holds.is_empty() { none } else { some(aim.move) }) { land() }

  under_way = @rehearsal.planned.walk.steps.get(@rehearsal.landed.claimed.size)?.move
  @poise.follow_the_walk(under_way, aim.move, seconds, beats)
}

fn land() {
  if @rehearsal.hint == :awaited { @rehearsal.ask_for_hint() }
  last = @rehearsal.landed.claimed.size - 1
  if @rehearsal.landed.claimed[last] is none {
    sound.thud()
  } else {
    sound.chime(@rehearsal.landed.walk.steps[last].move)
  }

  award = @rehearsal.award() else return
  if @venue is :exhibit(exhibit) { progress.record(exhibit, award) }
  perform()
}

fn dance(seconds: F64) {
  if edit @show is some(show) and show.advance(seconds) {
    sound.chime(show.slab.steps[show.steps_done() - 1].move)
  }
}
