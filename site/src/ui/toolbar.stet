// The tools, and a line that says how to use the one that's in hand, or else gives the news.
import icons { Icon }
import ../news
import ../rules/town { Flavor }
import ./commands
import ./session
import ./tools

pub view Toolbar() {
  live is_drawing = tools.tool is :draw(_)
  live is_placing = tools.tool == :place

  <div class="dock">
    <Hint/>
    <div class="panel tools" role="group" aria-label="Tools">
      <button
        class="ghost"
        aria-pressed={@is_drawing}
        on.click={if @is_drawing { tools.pick_up(:look) } else { tools.pick_up_pen() }}
      >
        <Icon name={icons.pencil}/>"Draw a round"
      </button>
      <button
        class="ghost"
        aria-pressed={@is_placing}
        on.click={tools.pick_up(if @is_placing { :look } else { :place })}
      >
        <Icon name={icons.map_pin_plus}/>"Place a stop"
      </button>
      <button class="ghost" aria-label="Compare parks" on.click={commands.show(:compare_parks)}>
        <Icon name={icons.table_2}/><span class="wide-only">"Compare parks"</span>
      </button>
      <button class="ghost" aria-label="Plans" on.click={commands.show(:plans)}>
        <Icon name={icons.flask_conical}/><span class="wide-only">"Plans"</span>
      </button>
    </div>
  </div>
}

view Hint() {
  match tools.tool {
    :look => <News/>
    :place => <p class="panel hint">
      if tools.free_spots.is_empty() {
        "The island is full. Remove a stop to make room."
      } else {
        "Choose a spot on the dotted grass."
        <small class="wide-only">"Or use the arrows and Enter."</small>
      }
    </p>
    :draw(chosen) => <div class="panel hint">
      <p>"Drag through the parks that {chosen.title} should visit."</p>
      for flavor in Flavor.all {
        <button
          class="plain swatch flavor-{flavor.name}"
          aria-label="Draw for {flavor.title}"
          aria-current={flavor == chosen}
          on.click={tools.pick_up(:draw(flavor))}
        ></button>
      }
    </div>
  }
}

view News() {
  live headline = news.headline(session.world.town)

  if session.selection == :nothing {
    <div class="panel news">
      <p>{@headline.text}</p>
      if @headline.about is some(id) {
        <button class="small primary" on.click={session.select(:stop(id))}>"Sort it out"</button>
      }
    </div>
  }
}
