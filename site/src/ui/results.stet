// The table of one plan's day, for the whole island and for each park.
import fields
import extra/data_table { column }
import ../plans/figures { Figures }
import ../plans/shelf { Kept }
import ./words

data Row {
  place: Text,
  came: Text,
  served: Text,
  found_full: Text,
  waiting: Text,
  mean: Text,
  longest: Text,
}

Row is fields.Fields

fn row_of(place: Str, found: Figures) -> Row {
  Row {
    place,
    came: found.came.with_commas(),
    served: found.served.with_commas(),
    found_full: found.found_full.with_commas(),
    waiting: found.waiting.with_commas(),
    mean: words.wait(found.mean()),
    longest: words.wait(found.longest()),
  }
}

fn rows_of(kept: Kept) -> List<Row> {
  var rows: List<Row> = [row_of("Whole island", kept.island())]
  for id in kept.parks.keys().sorted() {
    name = kept.parks.get(id)?.name else panic("it's one of the parks")
    rows.push(row_of(name, kept.results.get(id) else panic("each park has its figures")))
  }

  rows
}

fn figure(field: Str, label: Str) -> data_table.Column {
  column(field, label, sortable: false, numeric: true)
}

pub view Results(kept: Kept) {
  live rows = rows_of(kept)

  // These aren't sorted, so that the island stays on top and two plans' rows match.
  live columns = [
    column("place", "Park", sortable: false),
    figure("came", "Came"),
    figure("served", "Served"),
    figure("found_full", "Found it full"),
    figure("waiting", "Still waiting"),
    figure("mean", "Mean wait, min"),
    figure("longest", "Longest wait, min"),
  ]
  live table = data_table.table(@rows, row => row.place, @columns)

  <section class="results" aria-label="{kept.title()}'s day">
    <h3>"{kept.title()}, from 1 pm to 10 pm"</h3>
    <p class="scroll-hint">"Scroll sideways for more columns."</p>
    <data_table.Table
      table={@table}
      label="{kept.title()}'s figures"
      cards={false}
      class="pin-first"
    />
  </section>
}
