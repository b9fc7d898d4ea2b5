// Which part of the island the window shows.
import shading { Camera2d, Vec2, vec2 }

// With no zoom, the window shows at least this many meters.
const whole_island = vec2(1800, 1150)

// `window` is in the page's pixels, and `center` is in meters.
pub data Camera { window: Vec2 = vec2(1280, 800), center: Vec2 = Vec2.zero(), zoom: F32 = 1 }

// How many of the page's pixels a meter takes.
pub fn Camera.scale(self) -> F32 {
  min(@window.x / whole_island.x, @window.y / whole_island.y) * @zoom
}

pub fn Camera.to_window(self, place: Vec2) -> Vec2 { (place - @center) * @scale() + @window / 2 }

pub fn Camera.to_island(self, pixel: Vec2) -> Vec2 { (pixel - @window / 2) / @scale() + @center }

pub fn Camera.shown(self) -> Camera2d {
  Camera2d { top_left: @to_island(Vec2.zero()), size: @window / @scale() }
}
