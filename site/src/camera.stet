// Which part of the island the window shows.
import shading { Camera2d, Vec2, vec2 }

// The window can't be moved beyond this many meters, or zoomed out further than shows them all.
const whole_island = vec2(1800, 1150)
const closest_scale: F32 = 4

// A small window starts at this scale and looks toward the Lido, since the whole island would be
// too small to make out.
const readable_scale: F32 = 0.55

// `window` is in the page's pixels. The other fields are what was asked for, which may not fit it.
pub type Camera {
  pub window: Vec2 = vec2(1280, 800),
  wanted_center: Vec2 = vec2(-500, 0),
  wanted_scale: F32 = readable_scale,
}

pub fn Camera.new() -> Camera { Camera {} }

// How many of the page's pixels a meter takes.
pub fn Camera.scale(self) -> F32 {
  max(
    min(@wanted_scale, closest_scale),
    min(@window.x / whole_island.x, @window.y / whole_island.y),
  )
}

fn Camera.center(self) -> Vec2 {
  slack = ((whole_island - @window / @scale()) / 2).max(Vec2.zero())
  @wanted_center.min(slack).max(slack * -1)
}

pub fn Camera.to_window(self, place: Vec2) -> Vec2 { (place - @center()) * @scale() + @window / 2 }

pub fn Camera.to_island(self, pixel: Vec2) -> Vec2 { (pixel - @window / 2) / @scale() + @center() }

pub fn Camera.shown(self) -> Camera2d {
  Camera2d { top_left: @to_island(Vec2.zero()), size: @window / @scale() }
}

// Zooms by `growth`, and moves what was at one pixel to another.
pub fn Camera.carry(edit self, from: Vec2, to: Vec2, growth: F32) {
  held = @to_island(from)
  @wanted_scale = @scale() * growth
  @wanted_center = held - (to - @window / 2) / @scale()
}

// Pans just far enough to have a place in the middle half of the window, if the island allows.
pub fn Camera.look_toward(edit self, place: Vec2) {
  pixel = @to_window(place)
  @carry(pixel, pixel.max(@window * 0.25).min(@window * 0.75), 1)
}
