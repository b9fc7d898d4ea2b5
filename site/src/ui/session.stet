// What the page holds: the world, and how it's being watched.
import shading { Vec2, vec2 }
import extra/gestures { Motion }
import ../camera { Camera }
import ../world { World }

pub var world = World()
pub var camera = Camera()

// How many times its usual pace the town runs at. It's 0 while paused.
pub var speed = 1

pub fn advance(seconds: F64, window: Vec2) {
  @camera.window = window
  @world.advance(seconds, @speed)
}

pub fn set_speed(chosen: Int) { @speed = chosen }

pub fn move_camera(motion: Motion) {
  to = vec2(F32(motion.x), F32(motion.y))
  @camera.carry(to - vec2(F32(motion.dx), F32(motion.dy)), to, F32(motion.scale))
}
