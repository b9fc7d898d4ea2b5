// The town that a visitor finds. It shows each rule at work, and has one van that's stuck.
import ./crowds { Crowds }
import ./day
import ./rules/point { Point }
import ./rules/town { Flavor, Town }
import ./rules/visit { Rule }

// The town has been running for over a day, so that its parks already have rings.
pub const start_time = day.length + 9 * day.hour / 4

// The Lido draws 270 people an hour, and a van can serve only 240.
pub table Park  | x: Int | y: Int | popularity: Int | rule: Rule     | flavor: Flavor {
  lido          | -660   | 80     | 270             | :until_empty   | :strawberry
  bandstand     | -400   | 290    | 40              | :until_empty   | :strawberry
  duck_pond     | -480   | -230   | 30              | :until_empty   | :strawberry
  kite_hill     | -150   | -320   | 75              | :fixed(20)     | :blueberry
  rose_walk     | 200    | -320   | 85              | :those_present | :blueberry
  paddling_pool | 560    | -210   | 65              | :those_present | :mango
  old_fort      | 650    | 130    | 35              | :those_present | :mango
  bowling_green | 350    | 300    | 70              | :those_present | :mango
}

// The mint van is left at the dairy, for the visitor to draw its round.
pub fn town(edit crowds: Crowds) -> Town {
  var made = Town()
  for park in Park.all {
    id = made.place_stop(Point { x: park.x, y: park.y }) catch _ { panic("the parks don't fit") }
    made.set_rule(id, park.rule)
    made.set_popularity(id, park.popularity)
    made.set_round(park.flavor, made.van(park.flavor).round + [id])
  }

  made.set_round(:strawberry, [Park.duck_pond, Park.lido, Park.bandstand].map(park => Int(park)))
  made.set_automatic(:mango, true)
  while made.now < start_time {
    crowds.arrive(edit made)
    _ = made.tick()
  }

  made
}
