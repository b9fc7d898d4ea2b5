// How the page words things.
import ../day { duration_text }
import ../plans/figures { Tenths }
import ../plans/shelf { Kept }
import ../rules/stop { StopId }
import ../rules/town { Flavor, Town }
import ../rules/van { Van }
import ../rules/visit { Rule }

// The fixed number that's offered first.
pub const usual_quota = 15

pub fn rule_in_brief(rule: Rule) -> Text {
  match rule {
    :until_empty => "until empty"
    :those_present => "those present"
    :fixed(quota) => "{quota} at a time"
  }
}

// A wait in minutes, or a dash if there was nobody to count.
pub fn wait(tenths: Tenths?) -> Text {
  if tenths is some(count) { "{count / 10}.{count % 10}" } else { "–" }
}

pub fn wait_with_unit(tenths: Tenths?) -> Text {
  if tenths is none { wait(none) } else { "{wait(tenths)} min" }
}

pub fn plan_used(kept: Kept, town: Town) -> Text {
  (removed, placed) = (kept.plan.removed_since(town), kept.plan.placed_since(town))
  if removed == 0 and placed == 0 { return "The island now follows {kept.title()}." }
  "The island follows {kept.title()} where it can."
    + stops_since("Removed", removed)
    + stops_since("Placed", placed)
}

fn stops_since(change: Str, count: Int) -> Text {
  if count == 0 { "" } else { " {change} since: {count.with_noun("stop", "stops")}." }
}

pub fn stop_name(town: Town, id: StopId) -> Text { town.stops.get(id)?.name else "a closed stop" }

pub fn van_status(town: Town, flavor: Flavor) -> Text {
  van = town.van(flavor)
  match van.activity {
    :loading => if van.round.is_empty() { "needs a round" } else { "at the dairy" }
    :driving(trip) => if trip.stop is some(id) {
      "off to {stop_name(town, id)}"
    } else {
      "heading home"
    }
    :serving(visit) => "{duration_text(town.now - visit.since)} at {stop_name(town, visit.stop)}"
  }
}

pub fn about_driver(van: Van) -> Str {
  if van.round.is_empty() { return "It has no round yet." }
  if van.is_automatic {
    "It goes next where the most minutes of waiting have piled up, per minute of travel, and leaves for last any stop that another van has."
  } else {
    "It calls in this order, which you can change by dragging."
  }
}

// How a stop stands on a van's lap. For the automatic driver, that's the number that it compares,
// or the van that has the stop.
pub fn call_status(town: Town, flavor: Flavor, id: StopId) -> Text {
  van = town.van(flavor)
  stop = town.stops.get(id) else return ""
  if van.stop() == id { return "serving" }
  if van.activity is :driving(trip) and trip.stop == id { return "on its way" }
  if van.done.has(id) { return "done" }
  if not van.is_automatic { return "{stop.line.waiting.size} waiting" }
  if town.van_with(id) is some(other) { return "{other.title} has it" }
  "{stop.line.total_wait(town.now) / van.next_start().seconds_to(stop.at)} per minute"
}
