// What only changes when the town is edited: its roads, and which of the scenery has room. Working
// those out is too slow to do for each frame.
import ./road { Road }
import ./rules/point { Point }
import ./rules/town { Flavor, Town }
import ./scenery { Prop }

// All that the layout depends on.
data Basis { parks: List<Point> = [], rounds: List<(List<Point>, Bool)> = [] }

pub data Leg { flavor: Flavor, from: Point, to: Point, road: Road }

pub type Layout {
  basis: Basis = Basis {},
  pub readonly legs: List<Leg> = [],
  pub props: List<Prop>,
}

pub fn Layout.new(town: Town) -> Layout {
  var layout = Layout { props: scenery.scatter() }
  layout.follow(town)
  for edit prop in layout.props {
    prop.growth = if prop.has_room { 1 } else { 0 }
  }

  layout
}

pub fn Layout.follow(edit self, town: Town) {
  basis = basis_of(town)
  if basis == @basis { return }
  @basis = basis
  @legs.clear()
  for flavor in Flavor.all { @legs += legs_of(town, flavor, @legs.map(leg => leg.road)) }

  scenery.make_room(edit @props, road.obstacles(town), @legs.map(leg => leg.road))
}

// The road for a van's drive, even if that's no longer part of its round.
pub fn Layout.road(self, town: Town, flavor: Flavor, from: Point, to: Point) -> Road {
  leg = @legs.first_where(leg => leg.flavor == flavor and leg.from == from and leg.to == to)
  leg?.road else Road(town, flavor, from, to)
}

fn basis_of(town: Town) -> Basis {
  var basis = Basis {}
  for _, stop in town.stops { basis.parks.push(stop.at) }
  for van in town.vans {
    basis.rounds.push((town.places_on(van.round), van.is_automatic))
  }

  basis
}

// The automatic driver may go from any place on its round to any other.
fn legs_of(town: Town, flavor: Flavor, laid: [Road]) -> List<Leg> {
  van = town.van(flavor)
  places = [point.dairy] + town.places_on(van.round)
  var legs = List<Leg>()
  for i, from in places {
    for j, to in places {
      is_driven = van.is_automatic or j == (i + 1) % places.size
      if is_driven and i != j {
        legs.push(Leg { flavor, from, to, road: Road(town, flavor, from, to, laid) })
      }
    }
  }

  legs
}
