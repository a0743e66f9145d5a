// How the slab lies on the screen. On a phone it's stood on end, which makes its prints larger.
import ./gait { slab_height, slab_width }
import ./geometry { Point }
import ./labels { Room }

const tall_and_narrow = "(max-width: 34rem) and (orientation: portrait)"
const small_window = "(max-width: 70rem), (max-height: 40rem)"

// On these, a slab that's on end is under 370 pixels wide, and from 255 to 312.
const small_phone = "(any-pointer: coarse) and ((max-width: 23rem) or (max-height: 40rem))"
const short_phone = "(any-pointer: coarse) and (max-height: 35rem)"

var is_on_end = Window.matches_media(tall_and_narrow)

pub live width = if @is_on_end { slab_height } else { slab_width }
pub live height = if @is_on_end { slab_width } else { slab_height }

// Text has to be turned by this many degrees to read upright.
pub live upright = if @is_on_end { 90.0 } else { 0.0 }

// The size of text, in centimeters. The smaller the slab is drawn, the larger that has to be.
pub var font_size = legible_size()

fn legible_size() -> Int {
  if not @is_on_end {
    return if Window.matches_media(small_window) { 32 } else { 20 }
  }

  if Window.matches_media(short_phone) { return 38 }
  if Window.matches_media(small_phone) { 32 } else { 26 }
}

// The room that three figures of that size need.
pub live text_room = room_for(@font_size, @is_on_end)

fn room_for(size: Int, is_turned: Bool) -> Room {
  (along, across) = (size * 18 / 10, size * 13 / 10)
  if is_turned { Room { x: across, y: along } } else { Room { x: along, y: across } }
}

pub live transform: Text? = if @is_on_end { "translate(0 {slab_width}) rotate(-90)" } else { none }

task follow_window {
  loop {
    await Window.wait_for(["resize"])
    @is_on_end = Window.matches_media(tall_and_narrow)
    @font_size = legible_size()
  }
}

pub fn point_under(event: PointerEvent) -> Point {
  seen = Point { x: event.x, y: event.y } * (F64(@width) / event.width)
  if @is_on_end { Point { x: F64(slab_width) - seen.y, y: seen.x } } else { seen }
}

pub fn pixels_between(a: PointerEvent, b: PointerEvent) -> F64 {
  (a.client_x - b.client_x).hypot(a.client_y - b.client_y)
}
