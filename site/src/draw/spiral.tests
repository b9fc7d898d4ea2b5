import ./rings { lawn_radius }

test "a line of any length fits on the lawn, and nobody stands on anyone else" {
  for length in 1..=queue.capacity {
    coil = Spiral { center: Vec2.zero(), size: size_for(F32(length)) }
    places = List.filled_by(length, ahead => coil.at(F32(ahead)))
    for ahead, place in places {
      expect place.length() + 5 * coil.size < lawn_radius
      expect places[..ahead].all(other => (other - place).length() > 9.5 * coil.size)
    }
  }
}
