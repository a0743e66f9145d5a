// How the slab lies on the screen. On a phone it's stood on end, which makes its prints larger.
import ./gait { slab_height, slab_width }
import ./geometry { Point }
import ./labels { Room }

const tall_and_narrow = "(max-width: 34rem) and (orientation: portrait)"
const small_window = "(max-width: 70rem), (max-height: 40rem)"

var is_on_end = Window.matches_media(tall_and_narrow)
var is_small = Window.matches_media(small_window)

pub live width = if @is_on_end { slab_height } else { slab_width }
pub live height = if @is_on_end { slab_width } else { slab_height }

// Text has to be turned by this many degrees to read upright.
pub live upright = if @is_on_end { 90.0 } else { 0.0 }

// The size of text, in centimeters. The smaller the slab is drawn, the larger that has to be.
pub live font_size = if @is_on_end { 26 } else if @is_small { 32 } else { 20 }

// The room that three figures of that size need.
pub live text_room = room_for(@font_size, @is_on_end)

fn room_for(size: Int, is_turned: Bool) -> Room {
  (along, across) = (size * 18 / 10, size * 13 / 10)
  if is_turned { Room { x: across, y: along } } else { Room { x: along, y: across } }
}

pub live transform: Text? = if @is_on_end { "translate(0 {slab_width}) rotate(-90)" } else { none }

task follow_window {
  loop {
    await Window.wait_for(["resize"])
    @is_on_end = Window.matches_media(tall_and_narrow)
    @is_small = Window.matches_media(small_window)
  }
}

pub fn point_under(event: PointerEvent) -> Point {
  seen = Point { x: event.x, y: event.y } * (F64(@width) / event.width)
  if @is_on_end { Point { x: F64(slab_width) - seen.y, y: seen.x } } else { seen }
}
