// What the tests of a shared stop have in common.
import ./point { Point }
import ./stop { Stop, StopId }
import ./town { Flavor, Town }
import ./visit { Rule }

pub const only_stop: StopId = 0

// A town with one stop, where nobody comes unless a test brings them. The drive there takes 201
// seconds, so a van that's sent at second 0 arrives at 202.
pub fn one_stop_town(rule: Rule, people: Int) -> Town {
  var town = Town()
  id = town.place_stop(Point { x: 400, y: 0 }) catch _ { panic("the island is empty") }
  town.set_rule(id, rule)
  town.set_popularity(id, 0)
  bring(edit town, people)
  town
}

pub fn stop_of(town: Town) -> read Stop { town.stops.get(only_stop) else panic("it's there") }

pub fn bring(edit town: Town, people: Int) {
  for _ in 0..people { town.admit(only_stop) }
}

pub fn run_until(edit town: Town, second: Int) {
  while town.now < second { _ = town.tick() }
}

pub fn send(edit town: Town, flavor: Flavor, second: Int) {
  run_until(edit town, second)
  town.set_round(flavor, [only_stop])
}

// A change to the one stop or its vans. A test lets some seconds pass after each.
pub type Event = crowd(u8) | rule(Rule) | send(Flavor) | recall(Flavor)

pub fn apply(edit town: Town, event: Event) {
  match event {
    :crowd(people) => bring(edit town, Int(people))
    :rule(rule) => town.set_rule(only_stop, rule)
    :send(flavor) => town.set_round(flavor, [only_stop])
    :recall(flavor) => town.set_round(flavor, [])
  }
}

// All four vans have been sent, each at most a minute or so after the last.
pub fn busy_town(rule: Rule, people: u8, gaps: [u8; 4]) -> Town {
  var town = one_stop_town(rule, Int(people))
  for flavor in Flavor.all {
    send(edit town, flavor, town.now + Int(gaps[Int(flavor)]) / 4)
  }

  town
}
