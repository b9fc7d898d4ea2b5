// The town as it runs in real time.
import shading { Vec2 }
import ./crowds { Crowds }
import ./layout { Layout }
import ./opening
import ./pose { Pose }
import ./rules/point { Point }
import ./rules/queue { Customer }
import ./rules/stop { StopId }
import ./rules/town { Flavor, Town }
import ./scenery

// At the usual pace, this many of the town's seconds pass in a real one.
pub const usual_pace = 80.0

// Someone who has been served stays in sight for this many of the town's seconds.
pub const stroll_seconds = 280

pub data Stroller { stop: StopId, from: Point, customer: Customer, served_at: Int }

// `time` is in real seconds. `unspent` is the part of one of the town's seconds that has passed
// since it last ticked.
pub type World {
  pub town: Town,
  pub crowds: Crowds,
  pub readonly layout: Layout,
  pub readonly poses: List<Pose>,
  pub readonly strollers: List<Stroller> = [],
  pub readonly time: F64 = 0.0,
  pub readonly unspent: F64 = 0.0,
}

pub fn World.new() -> World {
  var crowds = Crowds(1)
  town = opening.town(edit crowds)
  World.around(town, crowds)
}

pub fn World.empty() -> World { World.around(Town(), Crowds(1)) }

fn World.around(take town: Town, take crowds: Crowds) -> World {
  layout = Layout(town)
  poses = Flavor.all.map(flavor => Pose(town, layout, flavor))
  World { town, crowds, layout, poses }
}

// Lets some real seconds pass. A speed of 0 holds the town still.
pub fn World.advance(edit self, seconds: F64, speed: Int) {
  @time += seconds
  elapsed = seconds * usual_pace * F64(speed)
  @unspent += elapsed
  while @unspent >= 1.0 {
    @unspent -= 1.0
    @tick()
  }

  now = @town.now
  @strollers.retain(stroller => now - stroller.served_at < stroll_seconds)
  @layout.follow(@town)
  scenery.grow(edit @layout.props, F32(seconds))
  for flavor in Flavor.all {
    @poses[Int(flavor)].follow(@town, @layout, flavor, F32(@unspent), F32(elapsed))
  }
}

fn World.tick(edit self) {
  @crowds.arrive(edit @town)
  for sale in @town.tick() {
    from = @town.stops.get(sale.stop)?.at else panic("a cone was sold at a removed stop")
    @strollers.push(Stroller {
      stop: sale.stop,
      from,
      customer: sale.customer,
      served_at: @town.now,
    })
  }
}

pub fn World.van_at(self, place: Vec2) -> Flavor? {
  Flavor.all.last_where(flavor => (@poses[Int(flavor)].at() - place).length() < 36)
}

// How many of the town's seconds have passed since this one, with their fraction.
pub fn World.since(self, second: Int) -> F32 { F32(@town.now - second) + F32(@unspent) }
