// The keyboard's shortcuts, and the dialogs that they open.
import extra/gestures
import widgets/shortcuts { Command }
import ../spots { Way }
import ./aim
import ./session
import ./tools

pub type Action = draw | place | compare_parks | plans | pause | hurry | put_down | help
pub type Sheet = compare_parks | plans | help

pub const all: List<Command<Action>> = [
  Command { id: :draw, label: "Draw a round", keys: "d" },
  Command { id: :place, label: "Place a stop", keys: "s" },
  Command { id: :compare_parks, label: "Compare parks", keys: "c" },
  Command { id: :plans, label: "Plans, to try and compare", keys: "t" },
  Command { id: :pause, label: "Pause or play", keys: "p" },
  Command { id: :hurry, label: "Hurry", keys: "h" },
  Command { id: :put_down, label: "Put down the tool, or close the card", keys: "escape" },
  Command { id: :help, label: "Help", keys: "?" },
]

pub var sheet: Sheet? = none
var listener = shortcuts.Listener()

pub fn show(chosen: Sheet?) { @sheet = chosen }

pub fn press(event: KeyEvent) {
  chosen = @listener.press(event, all) else return
  match chosen {
    :draw => tools.pick_up_pen()
    :place => tools.pick_up(:place)
    :compare_parks => @sheet = :compare_parks
    :plans => @sheet = :plans
    :pause => session.set_speed(if session.speed == 0 { 1 } else { 0 })
    :hurry => session.set_speed(if session.speed == session.hurry { 1 } else { session.hurry })
    :put_down => {
      tools.pick_up(:look)
      session.select(:nothing)
    }
    :help => @sheet = :help
  }
}

// On the island, the arrows pan, and + and - zoom. While a stop is being placed, the arrows go from
// spot to spot instead, and Enter takes one.
pub fn steer(event: KeyEvent) {
  if tools.tool == :place and not (event.ctrl or event.alt or event.meta) {
    if way_of(event.key) is some(way) { return aim.step(tools.free_spots, way) }

    // A held Enter is the one that pressed "Place a stop".
    if event.key == "Enter" and not event.repeat { return place_at_aim() }
  }

  size = session.camera.window
  if gestures.key(event, F64(size.x), F64(size.y)) is some(motion) { session.move_camera(motion) }
}

fn place_at_aim() {
  if aim.spot_among(tools.free_spots) is some(spot) { tools.place_stop(spot) }
}

table way_of(key: Str) -> Way? {
  "ArrowLeft"  => :left
  "ArrowRight" => :right
  "ArrowUp"    => :up
  "ArrowDown"  => :down
  else         => none
}
