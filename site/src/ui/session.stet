// What the page holds: the world and how it's being watched, with every way to change them.
import shading { Vec2, vec2 }
import extra/gestures { Motion }
import ../camera { Camera }
import ../draw/paint { place_of, point_of }
import ../plans/plan { Plan }
import ../routing
import ../rules/point { Point }
import ../rules/stop { StopId }
import ../rules/town { Flavor }
import ../rules/visit { Rule }
import ../world { World }
import ./plans

pub type Selection = nothing | stop(StopId) | van(Flavor)

pub var world = World()
pub var camera = Camera()
pub var selection = Selection.nothing

pub const hurry = 5

// How many times its usual pace the town runs at. It's 0 while paused.
pub var speed = 1

pub fn advance(seconds: F64, window: Vec2) {
  @camera.window = window
  @world.advance(seconds, @speed)
}

pub fn set_speed(chosen: Int) { @speed = chosen }

pub fn move_camera(motion: Motion) {
  to = vec2(F32(motion.x), F32(motion.y))
  @camera.carry(to - vec2(F32(motion.dx), F32(motion.dy)), to, F32(motion.scale))
}

pub fn look_toward(at: Point) { @camera.look_toward(place_of(at)) }

pub fn show_label(top_left: Vec2, size: Vec2) { @camera.show_label(top_left, size) }

pub fn middle_of_window() -> Point { point_of(@camera.to_island(@camera.window / 2)) }

pub fn is_right_of_middle(at: Point) -> Bool {
  @camera.to_window(place_of(at)).x > @camera.window.x * 0.6
}

pub fn is_round_on_right(flavor: Flavor) -> Bool {
  @world.town.places_on(@world.town.van(flavor).round).sum(place => place.x) > 0
}

pub fn select(chosen: Selection) { @selection = chosen }

// A tap on a park is for the park, even if a van is parked in it.
pub fn select_at(place: Vec2) {
  @selection = if @world.town.stop_at(point_of(place)) is some(id) {
    :stop(id)
  } else if @world.van_at(place) is some(flavor) {
    :van(flavor)
  } else {
    :nothing
  }
}

// ## Changing the town

pub fn start_again(take fresh: World) {
  @world = fresh
  @selection = :nothing
  plans.forget_all()
}

pub fn place_stop(at: Point) {
  id = @world.town.place_stop(at) catch _ { panic("only a free spot is offered") }
  routing.find_van_for(edit @world.town, id)
  @selection = :stop(id)
}

pub fn draw_round(flavor: Flavor, ids: [StopId]) { @world.town.draw_round(flavor, ids) }

pub fn set_round(flavor: Flavor, ids: [StopId]) { @world.town.set_round(flavor, ids) }

pub fn set_automatic(flavor: Flavor, is_automatic: Bool) {
  @world.town.set_automatic(flavor, is_automatic)
}

pub fn set_rule(id: StopId, rule: Rule) { @world.town.set_rule(id, rule) }

pub fn set_every_rule(rule: Rule) {
  for id in @world.town.stops.keys() { set_rule(id, rule) }
}

pub fn set_popularity(id: StopId, people_an_hour: Int) {
  @world.town.set_popularity(id, people_an_hour)
}

pub fn use_plan(plan: Plan) { plan.apply_to(edit @world.town) }

pub fn send_party(id: StopId) { @world.crowds.send_party(id) }

pub fn remove_stop(id: StopId) {
  @world.town.remove_stop(id)
  @selection = :nothing
}

pub fn set_calls(flavor: Flavor, id: StopId, does_call: Bool) {
  if does_call {
    routing.add_call(edit @world.town, flavor, id)
  } else {
    routing.drop_call(edit @world.town, flavor, id)
  }
}
