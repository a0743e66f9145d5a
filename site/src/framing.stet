// How the slab lies on the screen. On a phone it's stood on end, which makes its prints larger.
import ./gait { slab_height, slab_width }
import ./geometry { Point }

const tall_and_narrow = "(max-width: 34rem) and (orientation: portrait)"

var is_on_end = Window.matches_media(tall_and_narrow)

pub live width = if @is_on_end { slab_height } else { slab_width }
pub live height = if @is_on_end { slab_width } else { slab_height }

// Text has to be turned by this many degrees to read upright.
pub live upright = if @is_on_end { 90.0 } else { 0.0 }

pub live transform: Text? = if @is_on_end { "translate(0 {slab_width}) rotate(-90)" } else { none }

task follow_window {
  loop {
    await Window.wait_for(["resize"])
    @is_on_end = Window.matches_media(tall_and_narrow)
  }
}

pub fn point_under(event: PointerEvent) -> Point {
  seen = Point { x: event.x, y: event.y } * (F64(@width) / event.width)
  if @is_on_end { Point { x: F64(slab_width) - seen.y, y: seen.x } } else { seen }
}
