// What differs between two kept plans, in words.
import ../plans/comparison { park_ids, park_name }
import ../plans/plan { Orders }
import ../plans/shelf { Kept }
import ../rules/stop { StopId }
import ../rules/town { Flavor }
import ./words

// A sentence for each park, popularity, rule, round and driver that differs.
fn sentences_of(older: Kept, newer: Kept) -> List<Text> {
  park_ids([older, newer]).flat_map(id => about_park(older, newer, id))
    + Flavor.all.flat_map(flavor => about_van(older, newer, flavor))
}

// A park's rule, in quotes, and its popularity.
fn settings_in(kept: Kept, id: StopId) -> (Text, Int)? {
  ("“{words.rule_in_brief(try kept.plan.rules.get(id))}”", try kept.parks.get(id)?.popularity)
}

fn about_park(older: Kept, newer: Kept, id: StopId) -> List<Text> {
  name = park_name([older, newer], id)
  (rule, people) = settings_in(newer, id) else return ["{name} was removed."]
  (old_rule, old_people) = settings_in(older, id)
    else return ["{name} was placed, with the rule {rule} and {people} people an hour."]

  var said = List<Text>()
  if rule != old_rule { said.push("{name}'s rule went from {old_rule} to {rule}.") }
  if people != old_people {
    said.push("{name}'s popularity went from {old_people} to {people} people an hour.")
  }

  said
}

fn about_van(older: Kept, newer: Kept, flavor: Flavor) -> List<Text> {
  (was, now) = (older.plan.vans[Int(flavor)], newer.plan.vans[Int(flavor)])
  var said = List<Text>()
  if now.round != was.round {
    (from, to) = (round_of(was, [older, newer]), round_of(now, [older, newer]))
    said.push("{flavor.title}'s round went from {from} to {to}.")
  }

  if now.is_automatic != was.is_automatic {
    said.push("{flavor.title}'s driver went from {driver_of(was)} to {driver_of(now)}.")
  }

  said
}

fn round_of(van: Orders, plans: [Kept]) -> Text {
  if van.round.is_empty() { return "no stops" }
  "“{van.round.map(id => park_name(plans, id)).join(", ")}”"
}

fn driver_of(van: Orders) -> Str {
  if van.is_automatic { "automatic" } else { "ordinary" }
}

pub view Differences(older: Kept, newer: Kept) {
  <ul class="differences" aria-label="What differs">
    for sentence in sentences_of(older, newer) { <li>{sentence}</li> }
  </ul>
  if older.parks != newer.parks {
    <p class="alert warning crowds">
      "The parks or popularities differ, so the crowds did too. That may explain some of "
      "the change."
    </p>
  }
}
