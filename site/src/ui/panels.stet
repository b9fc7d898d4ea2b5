// The panels in the corners of the window.
import icons { Icon }
import ../day
import ./commands
import ./session

pub view Title() {
  live cones = session.world.town.cones()

  <header class="panel title">
    <h1>"One More Cone, Then Go"</h1>
    <p class="clock">{day.clock_text(session.world.town.now)}</p>
    <p class="cones">
      <b>{@cones.loaded.with_commas()}</b> " cones loaded = "
      <b>{@cones.sold.with_commas()}</b> " sold + "
      <b>{@cones.aboard.with_commas()}</b> " aboard"
    </p>
  </header>
}

pub view Legend() {
  <figure class="panel legend wide-only">
    <figcaption>"Each ring is one visit's mean wait"</figcaption>
    <div class="scale"></div>
    <div class="ticks">
      for tick in ["0", "10m", "20m", "30m", "1h", "2h", "4h"] { <span>{tick}</span> }
    </div>
  </figure>
}

pub view Controls() {
  <div class="panel controls" role="group" aria-label="Controls">
    <Speed speed={0} name="Pause" icon={icons.pause}/>
    <Speed speed={1} name="Play" icon={icons.play}/>
    <Speed speed={session.hurry} name="Hurry" icon={icons.fast_forward}/>
    <button class="ghost icon" aria-label="Help" data-tip="Help" on.click={commands.show(:help)}>
      <Icon name={icons.circle_question_mark}/>
    </button>
  </div>
}

view Speed(speed: Int, name: Str, icon: icons.Drawing) {
  <button
    class="ghost icon"
    aria-label={name}
    data-tip={name}
    aria-pressed={session.speed == speed}
    on.click={session.set_speed(speed)}
  >
    <Icon name={icon}/>
  </button>
}
