// Which part of the island the window shows.
import shading { Camera2d, Vec2, vec2 }

// The window can't be moved beyond this many meters, or zoomed out further than shows them all.
const whole_island = vec2(1800, 1150)
const closest_scale: F32 = 4

// A small window starts at this scale and looks toward the Lido, since the whole island would be
// too small to make out.
const readable_scale: F32 = 0.55

// A label that's panned to is at least this many pixels inside the window, so its focus ring shows.
const label_margin: F32 = 4

// `window` is in the page's pixels. The wanted fields are what was asked for, which may not fit it.
// `overshoot` is how many meters it has gone past the island's edge, to show a label.
pub type Camera {
  pub window: Vec2 = vec2(1280, 800),
  wanted_center: Vec2 = vec2(-500, 0),
  wanted_scale: F32 = readable_scale,
  overshoot: Vec2 = Vec2.zero(),
}

pub fn Camera.new() -> Camera { Camera {} }

// How many of the page's pixels a meter takes.
pub fn Camera.scale(self) -> F32 {
  max(
    min(@wanted_scale, closest_scale),
    min(@window.x / whole_island.x, @window.y / whole_island.y),
  )
}

fn Camera.center(self) -> Vec2 {
  slack = ((whole_island - @window / @scale()) / 2).max(Vec2.zero())
  @wanted_center.min(slack).max(slack * -1) + @overshoot
}

pub fn Camera.to_window(self, place: Vec2) -> Vec2 { (place - @center()) * @scale() + @window / 2 }

pub fn Camera.to_island(self, pixel: Vec2) -> Vec2 { (pixel - @window / 2) / @scale() + @center() }

pub fn Camera.shown(self) -> Camera2d {
  Camera2d { top_left: @to_island(Vec2.zero()), size: @window / @scale() }
}

// Zooms by `growth`, and moves what was at one pixel to another.
pub fn Camera.carry(edit self, from: Vec2, to: Vec2, growth: F32) {
  held = @to_island(from)
  @overshoot = Vec2.zero()
  @wanted_scale = @scale() * growth
  @wanted_center = held - (to - @window / 2) / @scale()
}

// Pans just far enough to have a place in the middle half of the window, if the island allows.
// It leaves room there for `reach` pixels on each side of the place.
pub fn Camera.look_toward(edit self, place: Vec2, reach: Vec2 = Vec2.zero()) {
  pixel = @to_window(place)
  @carry(pixel, pixel.max(@window * 0.25 + reach).min(@window * 0.75 - reach), 1)
}

// Pans to a label, given by its box in pixels, unless all of that is in the window already.
pub fn Camera.show_label(edit self, top_left: Vec2, size: Vec2) {
  if top_left == top_left.max(Vec2.zero()).min(@window - size) { return }

  // The panels are around the window's edges, so this aims for its middle.
  place = @to_island(top_left + size / 2)
  @look_toward(place, reach: size / 2)

  // A label doesn't shrink with the island, so from far out it can stick out past the edge.
  (pixel, reach) = (@to_window(place), size / 2 + vec2(label_margin, label_margin))
  @overshoot = (pixel - pixel.max(reach).min(@window - reach)) / @scale()
}
