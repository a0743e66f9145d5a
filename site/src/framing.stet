// How the slab lies on the screen. On a phone it's stood on end, which makes its prints larger.
import ./gait { slab_height, slab_width }
import ./geometry { Point }
import ./labels { FontSize, room_for }

// The pixels in these comments are at the usual 16 to a rem.

// An upright window that's at most 544 wide.
const tall_and_narrow = "(max-width: 34rem) and (orientation: portrait)"

// A window that's at most 1120 wide or 640 high.
const small_window = "(max-width: 70rem), (max-height: 40rem)"

// On a touch screen, app.css draws a slab that's on end as wide as the screen less 8, unless it
// would then be higher than the screen less 120. These two are named for the width that it gets.

// A screen that's at most 368 wide or 640 high.
const slab_under_370_wide = "(any-pointer: coarse) and ((max-width: 23rem) or (max-height: 40rem))"

// A screen that's at most 560 high. At 480 high, the slab is down to 255.
const slab_under_313_wide = "(any-pointer: coarse) and (max-height: 35rem)"

// The page's styles follow this too, by the class `on-end`.
pub var is_on_end = Window.matches_media(tall_and_narrow)

pub live width = if @is_on_end { slab_height } else { slab_width }
pub live height = if @is_on_end { slab_width } else { slab_height }

// Text has to be turned by this many degrees to read upright.
pub live upright = if @is_on_end { 90.0 } else { 0.0 }

// The smaller the slab is drawn, the larger its piles' numbers have to be.
pub var font_size = legible_size()

fn legible_size() -> FontSize {
  if not @is_on_end {
    return if Window.matches_media(small_window) { 32 } else { 20 }
  }

  if Window.matches_media(slab_under_313_wide) { return 38 }
  if Window.matches_media(slab_under_370_wide) { 32 } else { 26 }
}

pub live text_room = room_for(@font_size, @is_on_end)

pub live transform: Text? = if @is_on_end { "translate(0 {slab_width}) rotate(-90)" } else { none }

task follow_window {
  loop {
    await Window.wait_for(["resize"])
    @is_on_end = Window.matches_media(tall_and_narrow)
    @font_size = legible_size()
  }
}

pub fn point_under(event: PointerEvent) -> Point {
  seen = Point { x: event.x, y: event.y } * (F64(@width) / event.width)
  if @is_on_end { Point { x: F64(slab_width) - seen.y, y: seen.x } } else { seen }
}

pub fn pixels_between(a: PointerEvent, b: PointerEvent) -> F64 {
  (a.client_x - b.client_x).hypot(a.client_y - b.client_y)
}
