// The card for one stop: how it's faring, its rule, and which vans call there.
import icons { Icon }
import ../crowds { party_size }
import ../day { duration_text }
import ../rules/stop { Stop, StopId }
import ../rules/town { Flavor }
import ../rules/visit { Quota, Rule, largest_quota }
import ./card { Card }
import ./questions
import ./session
import ./words { usual_quota }

const highest_popularity = 300

pub view StopCard(id: StopId, stop: Stop) {
  live now = session.world.town.now

  <Card title={stop.name} is_on_left={session.is_right_of_middle(stop.at)}>
    <dl class="facts">
      <div><dt>"Waiting"</dt><dd>"{stop.line.waiting.size}"</dd></div>
      <div><dt>"Longest wait"</dt><dd>{duration_text(stop.line.longest_wait(@now))}</dd></div>
      <div><dt>"Found it full"</dt><dd>{stop.found_full.with_commas()}</dd></div>
    </dl>
    <Rules rule={stop.rule} on.choose={session.set_rule(id, value)}/>
    <label>
      "{stop.popularity} people an hour, at the peak"
      <input
        type="range"
        aria-label="Popularity"
        min="0"
        max={highest_popularity}
        step="5"
        value={stop.popularity}
        on.input={session.set_popularity(id, value)}
      />
    </label>
    <Callers id={id}/>
    <div class="row">
      <button class="small" on.click={session.send_party(id)}>
        <Icon name={icons.party_popper}/>"Send {party_size} more"
      </button>
      <button class="small ghost danger end" on.click={questions.ask(:remove_stop(id))}>
        "Remove stop"
      </button>
    </div>
  </Card>
}

view Rules(rule: Rule, on.choose: Rule) {
  <fieldset>
    <legend>"A van here serves"</legend>
    <Choice is_chosen={rule is :until_empty} on.choose={on.choose(:until_empty)}>
      "until it's empty"
    </Choice>
    <Choice is_chosen={rule is :those_present} on.choose={on.choose(:those_present)}>
      "only those present on arrival"
    </Choice>
    <Choice is_chosen={rule is :fixed(_)} on.choose={on.choose(:fixed(usual_quota))}>
      "a fixed number"
    </Choice>
    if rule is :fixed(quota) {
      <div class="quota">
        <input
          type="range"
          aria-label="Cones at each visit"
          min="1"
          max={largest_quota}
          value={Int(quota)}
          on.input={if Quota.of(value) is some(chosen) { on.choose(:fixed(chosen)) }}
        />
        <b>"{quota}"</b>
      </div>
    }
  </fieldset>
}

view Choice(is_chosen: Bool, children: view(), on.choose) {
  <label>
    <input type="radio" name="rule" checked={is_chosen} on.change={on.choose()}/>children()
  </label>
}

view Callers(id: StopId) {
  <fieldset class="callers">
    <legend>"On the round of"</legend>
    for flavor in Flavor.all {
      is_on_round = session.world.town.van(flavor).round.has(id)
      <label class="flavor-{flavor.name}">
        <input
          type="checkbox"
          checked={is_on_round}
          on.change={session.set_calls(flavor, id, checked)}
        />
        {flavor.title}
      </label>
    }
  </fieldset>
}
