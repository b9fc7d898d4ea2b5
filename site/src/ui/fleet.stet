// The list of vans, and the card for one of them.
import icons { Icon }
import extra/sortable { Sortable }
import ../rules/stop { StopId }
import ../rules/town { Flavor }
import ./card { Card }
import ./session
import ./tools
import ./words

pub view Fleet() {
  <nav class="panel fleet" aria-label="Vans">
    for flavor in Flavor.all {
      <button
        class="plain van flavor-{flavor.name}"
        aria-label="{flavor.title} van"
        on.click={
          tools.pick_up(:look)
          session.select(:van(flavor))
        }
      >
        <Icon
          name={if session.world.town.van(flavor).is_automatic { icons.bot } else { icons.truck }}
        />
        <b>{flavor.title}</b>
        <span>{words.van_status(session.world.town, flavor)}</span>
      </button>
    }
  </nav>
}

data Call { id: StopId, name: Text }

pub view VanCard(flavor: Flavor) {
  live van = session.world.town.van(flavor)
  live calls = @van.round.map(id => Call { id, name: words.stop_name(session.world.town, id) })

  fn reorder(move: sortable.Move<StopId>) {
    var round = copy session.world.town.van(flavor).round
    move.apply(edit round, id => id)
    session.set_round(flavor, round)
  }

  <Card title="{flavor.title} van" is_on_left={session.is_round_on_right(flavor)}>
    <dl class="facts">
      <div><dt>"Cones loaded"</dt><dd>{@van.cones.loaded.with_commas()}</dd></div>
      <div><dt>"Sold"</dt><dd>{@van.cones.sold.with_commas()}</dd></div>
      <div><dt>"Aboard"</dt><dd>{@van.cones.aboard.with_commas()}</dd></div>
    </dl>
    <label>
      <input
        type="checkbox"
        role="switch"
        checked={@van.is_automatic}
        on.change={session.set_automatic(flavor, checked)}
      />
      "Automatic driver"
    </label>
    <p class="about">{words.about_driver(@van)}</p>
    if not @calls.is_empty() {
      <Sortable
        items={@calls}
        id={call => call.id}
        name={call => call.name}
        label="Round"
        on.move={reorder(value)}
      >
        view row(call) {
          <span class="call">
            <b>{call.name}</b> <small>
              {words.call_status(session.world.town, flavor, call.id)}
            </small>
          </span>
        }
      </Sortable>
    }
    <button class="small" on.click={tools.pick_up(:draw(flavor))}>
      <Icon name={icons.pencil}/>"Draw its round"
    </button>
  </Card>
}
