// The shape of the island, and where on it a park can go.
import ./point { Point }

// The island is a rounded rectangle, which reaches this far from the dairy before its coast is
// given bays and headlands.
pub const half_width = 850
pub const half_height = 490

pub const park_radius = 140
pub const dairy_radius = 80

// Whether a whole park fits here without touching the beach or the dairy.
pub fn can_hold_park(at: Point) -> Bool {
  across = F64(at.x).abs() / F64(half_width - park_radius)
  down = F64(at.y).abs() / F64(half_height - park_radius)
  across.powi(3) + down.powi(3) <= 1.0 and at.distance_to(point.dairy) >= park_radius + dairy_radius
}

// There are more names than the island has room for parks.
pub const park_names: List<Text> = [
  "The Lido", "Bandstand", "Duck Pond", "Kite Hill", "Rose Walk", "Paddling Pool", "Old Fort",
  "Bowling Green", "The Maze", "Daisy Bank", "Helter-Skelter", "Cricket Field", "The Orchard",
  "Puffin Point", "Sundial", "Donkey Paddock", "Long Meadow", "The Folly", "Crazy Golf",
  "Maypole", "The Grotto", "Windmill", "Clover Lea", "Lookout",
]
