// How the people who came to a park, or to the whole island, fared in a trial.

// The waits are in seconds, and count those who were served and those who are still waiting.
pub type Figures {
  pub readonly came: Int,
  pub readonly served: Int,
  pub readonly found_full: Int,
  pub readonly waiting: Int,
  pub readonly total_wait: Int,
  pub readonly longest_wait: Int,
}
  // Everyone who came is counted once.
  claim @came == @served + @found_full + @waiting

// `served` and `waiting` have each person's wait.
pub fn Figures.new(served: [Int], waiting: [Int], found_full: Int) -> Figures {
  waits = served + waiting
  Figures {
    came: waits.size + found_full,
    served: served.size,
    found_full,
    waiting: waiting.size,
    total_wait: waits.sum(),
    longest_wait: waits.max() else 0,
  }
}

// A number of minutes, counted in tenths.
pub type Tenths = Int

pub fn Figures.mean(self) -> Tenths? {
  spec people = @served + @waiting

  claim (result is none) == (people == 0)

  // It's rounded down, and a tenth of a minute is six seconds.
  claim if result is some(tenths) and people > 0 and @total_wait >= 0 {
    tenths * 6 * people <= @total_wait < (tenths + 1) * 6 * people
  }

  if @served + @waiting == 0 { none } else { @total_wait / (@served + @waiting) / 6 }
}

pub fn Figures.longest(self) -> Tenths? {
  if @served + @waiting == 0 { none } else { @longest_wait / 6 }
}

// The waits are added up before they're divided, so the island's mean is over people and not parks.
pub fn total(parks: [Figures]) -> Figures {
  claim result.came == parks.sum(park => park.came)
  claim result.served == parks.sum(park => park.served)
  claim result.found_full == parks.sum(park => park.found_full)
  claim result.waiting == parks.sum(park => park.waiting)
  claim result.total_wait == parks.sum(park => park.total_wait)
  claim every park in parks { park.longest_wait <= result.longest_wait }
  claim result.longest_wait == 0 or any park in parks { park.longest_wait == result.longest_wait }

  var all = Figures([], [], 0)
  for park in parks {
    all = Figures {
      came: all.came + park.came,
      served: all.served + park.served,
      found_full: all.found_full + park.found_full,
      waiting: all.waiting + park.waiting,
      total_wait: all.total_wait + park.total_wait,
      longest_wait: max(all.longest_wait, park.longest_wait),
    }
  }

  all
}
