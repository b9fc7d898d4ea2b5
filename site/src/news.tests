import ./rules/point { Point }
import ./world { World }

test "the opening town's news is the van that's stuck" {
  expect headline(World().town) == Headline {
    text: "Strawberry can't get away from The Lido, and has 95 waiting elsewhere.",
    about: 0,
  }
}

test "the news tells of an empty island, a stop on no round, and a long wait" {
  var town = Town()
  expect headline(town).text == "The island is empty. Place a stop to begin."

  id = town.place_stop(Point { x: 400, y: 0 })
  town.admit(id)
  expect headline(town) == Headline { text: "The Lido isn't on any van's round.", about: id }

  for _ in 0..3000 { _ = town.tick() }
  town.set_round(:mint, [id])
  expect headline(town).text == "Someone at The Lido has been waiting for 50 min."

  for _ in 0..300 { _ = town.tick() }
  expect headline(town).text == "Nobody in a line has waited as long as 45 min."
}
