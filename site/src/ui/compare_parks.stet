// A table that compares the parks, from which every stop can be given the same rule.
import fields
import extra/data_table { column }
import widgets/dialog { Dialog }
import ../rules/stop { Ring, Stop }
import ../rules/town { Town }
import ../rules/visit { Rule, Visit }
import ./session
import ./words

data Row { park: Text, rule: Text, waiting: Int, served: Int, found_full: Int, minutes: Int }
Row is fields.Fields

// The wait is the mean of everyone in the stop's rings, including the one that's still growing.
fn row_of(stop: Stop, visits: [Visit], now: Int) -> Row {
  rings = stop.rings + [stop.ring_so_far(visits, now)]
  all = Ring {
    served: rings.sum(ring => ring.served),
    total_wait: rings.sum(ring => ring.total_wait),
  }

  Row {
    park: stop.name,
    rule: words.rule_in_brief(stop.rule),
    waiting: stop.line.waiting.size,
    served: stop.line.served,
    found_full: stop.found_full,
    minutes: all.mean_wait() / 60,
  }
}

fn rows_of(town: Town) -> List<Row> {
  town.stops.map((id, stop) => row_of(stop, town.visits_at(id), town.now))
}

const rules: [Rule; _] = [:until_empty, :those_present, :fixed(words.usual_quota)]

pub view CompareParks(on.close) {
  live rows = rows_of(session.world.town)

  // A phone has room for only the first three.
  live columns = [
    column("park", "Park"),
    column("minutes", "Recent wait, min", numeric: true),
    column("found_full", "Found it full", numeric: true),
    column("rule", "Rule"),
    column("waiting", "Waiting", numeric: true),
    column("served", "Served", numeric: true),
  ]
  live table = data_table.table(@rows, row => row.park, @columns, default_sort: "-minutes")

  <Dialog class="compare-parks" aria-label="Who waits longest" on.close={on.close()}>
    <h2>"Who waits longest"</h2>
    <p class="scroll-hint">"Scroll sideways for more columns."</p>
    <data_table.Table table={@table} label="Parks" empty="There are no parks yet." cards={false}/>
    <div class="row">
      "Have every stop serve"
      for k, rule in rules key k {
        <button class="small" on.click={session.set_every_rule(rule)}>
          {words.rule_in_brief(rule)}
        </button>
      }
      <button class="small primary end" on.click={on.close()}>"Done"</button>
    </div>
  </Dialog>
}
