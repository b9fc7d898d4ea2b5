// Who gained and who paid, from an older plan to a newer one.
import ../rules/stop { StopId }
import ./figures { Tenths }
import ./shelf { Kept }

pub type Fate = gained | paid | same | unknown

// A park has no mean in a plan that was tried without it, or where nobody came.
pub data Bar { key plan: Int, is_there: Bool, mean: Tenths? }

// `bars` has one for each plan, with the older first.
pub data Row { key id: StopId, name: Text, bars: List<Bar> }

// How much longer the wait is in the newer plan.
pub fn Row.change(self) -> Tenths? {
  [older, newer] = @bars else return none
  (try newer.mean) - (try older.mean)
}

pub fn Row.fate(self) -> Fate {
  change = @change() else return :unknown
  if change < 0 { :gained } else if change > 0 { :paid } else { :same }
}

// The parks that are in any of these plans, from the oldest to the newest.
pub fn park_ids(plans: [Kept]) -> List<StopId> {
  var ids = List<StopId>()
  for id in plans.flat_map(kept => kept.parks.keys()).sorted() {
    if ids.last() != id { ids.push(id) }
  }

  ids
}

// A new stop may have been given the name of one that was removed, and then they're told apart.
pub fn park_name(plans: [Kept], id: StopId) -> Text {
  name = plans.filter_map(kept => kept.parks.get(id)?.name).first() else panic("no plan has it")
  for kept in plans {
    for other, park in kept.parks {
      if other != id and park.name == name {
        return if id < other { "{name} (earlier)" } else { "{name} (later)" }
      }
    }
  }

  name
}

// A row for each park, with the largest changes first.
pub fn rows_of(plans: [Kept]) -> List<Row> {
  park_ids(plans)
    .map(id => Row { id, name: park_name(plans, id), bars: plans.map(kept => bar_of(kept, id)) })
    .sorted_by(row => -(row.change() else 0).abs())
}

fn bar_of(kept: Kept, id: StopId) -> Bar {
  found = kept.results.get(id) else return Bar { plan: kept.number, is_there: false, mean: none }
  Bar { plan: kept.number, is_there: true, mean: found.mean() }
}

// The wait that a bar of full length stands for. It's never 0, so that it can be divided by.
pub fn scale_of(rows: [Row]) -> Tenths {
  max(rows.flat_map(row => row.bars.filter_map(bar => bar.mean)).max() else 0, 1)
}
