// What the tests of plans share.
import ../crowds { Crowds }
import ../opening { Park }
import ../routing
import ../rules/point { Point }
import ../rules/stop { StopId }
import ../rules/town { Flavor, Town }
import ../rules/visit { Rule }
import ./shelf { Kept, Shelf }

pub fn opening_town() -> Town {
  var crowds = Crowds(1)
  opening.town(edit crowds)
}

// The existing stop that's where this park was at first.
fn stop_on(town: Town, site: Park) -> StopId? { town.stop_at(Point { x: site.x, y: site.y }) }

// Places a stop where this park was at first, as the page does.
pub fn place_on(edit town: Town, site: Park) -> StopId {
  id = town.place_stop(Point { x: site.x, y: site.y }) catch _ { panic("the site is free") }
  routing.find_van_for(edit town, id)
  id
}

pub type Popularity = Int where 0 <= it <= 300

// A change that a visitor can make, or a wait of some minutes with nobody coming.
pub type Change =
  | rule(Park, Rule)
  | popularity(Park, Popularity)
  | draw(Flavor, List<Park>)
  | automatic(Flavor, Bool)
  | remove_or_place(Park)
  | wait(u8)

pub fn apply(edit town: Town, changes: [Change]) {
  for change in changes {
    match change {
      :rule(site, rule) => if stop_on(town, site) is some(id) { town.set_rule(id, rule) }
      :popularity(site, people) => if stop_on(town, site) is some(id) {
        town.set_popularity(id, people)
      }
      :draw(flavor, sites) => town.draw_round(flavor, sites.filter_map(site => stop_on(town, site)))
      :automatic(flavor, is_automatic) => town.set_automatic(flavor, is_automatic)
      :remove_or_place(site) => match stop_on(town, site) {
        some(id) => town.remove_stop(id)
        none => _ = place_on(edit town, site)
      }
      :wait(minutes) => for _ in 0..Int(minutes) * 60 { _ = town.tick() }
    }
  }
}

// The opening's town, after these changes.
pub fn town_after(changes: [Change]) -> Town {
  var town = opening_town()
  apply(edit town, changes)
  town
}

// The opening's plan, and then the one after these changes.
pub fn kept_before_and_after(changes: [Change]) -> List<Kept> {
  var shelf = Shelf()
  for town in [opening_town(), town_after(changes)] { _ = shelf.try_plan(town) }

  shelf.kept
}
