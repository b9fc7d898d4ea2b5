// Two plans side by side: how the whole island changed, and a pair of bars for each park.
import icons { Icon }
import ../draw/rings
import ../plans/comparison { Bar, Fate, Row }
import ../plans/figures { Figures, Tenths }
import ./differences { Differences }
import ./plans
import ./words

pub view ComparePlans() {
  live in_order = plans.shown.sorted_by(kept => kept.number)
  live rows = comparison.rows_of(@in_order)
  live scale = comparison.scale_of(@rows)

  <section class="comparison" aria-label="Comparison">
    if @in_order is [older, newer] {
      <div class="choose">
        "Compare"
        <Chooser side={0} label="Compare"/>
        "with"
        <Chooser side={1} label="Compare with"/>
      </div>
      <h3>"From {older.title()} to {newer.title()}"</h3>
      <Differences older={older} newer={newer}/>
      <Island older={older.island()} newer={newer.island()}/>
      for fate in Fate.all {
        <Group fate={fate} heading={heading_of(fate)} rows={@rows} scale={@scale}/>
      }
    } else {
      <Group fate={:unknown} heading="Each park" rows={@rows} scale={@scale}/>
    }
  </section>
}

view Chooser(side: Int, label: Str) {
  if plans.shown.get(side) is some(chosen) and plans.shown.get(1 - side) is some(other) {
    <select aria-label={label} value={chosen.number} on.change={plans.choose(side, value)}>
      for kept in plans.shelf.kept {
        <option value="{kept.number}" disabled={kept.number == other.number}>{kept.title()}</option>
      }
    </select>
  }
}

// ## The whole island

fn change_in_wait(change: Tenths) -> Text {
  if change == 0 { return "no change" }
  "{words.wait_with_unit(change.abs())} {if change < 0 { "shorter" } else { "longer" }}"
}

fn change_in_people(change: Int) -> Text {
  if change == 0 { return "no change" }
  "{change.abs().with_commas()} {if change < 0 { "fewer" } else { "more" }}"
}

view Island(older: Figures, newer: Figures) {
  live more_full = newer.found_full - older.found_full

  <dl class="island">
    <div>
      <dt>"The island's mean wait"</dt>
      <dd>"{words.wait(older.mean())} → {words.wait_with_unit(newer.mean())}"</dd>
      if older.mean() is some(before) and newer.mean() is some(after) {
        <dd><Change amount={after - before}>{change_in_wait(after - before)}</Change></dd>
      }
    </div>
    <div>
      <dt>"Found it full"</dt>
      <dd>"{older.found_full.with_commas()} → {newer.found_full.with_commas()}"</dd>
      <dd><Change amount={@more_full}>{change_in_people(@more_full)}</Change></dd>
    </div>
  </dl>
}

view Change(amount: Int, children: view()) {
  <span class="change" class.down={amount < 0} class.up={amount > 0}>
    if amount != 0 {
      <Icon name={if amount < 0 { icons.arrow_down } else { icons.arrow_up }}/>
    }
    children()
  </span>
}

// ## The parks

table heading_of(fate: Fate) -> Str {
  :gained  => "Who gained"
  :paid    => "Who paid"
  :same    => "No change"
  :unknown => "Not compared"
}

view Group(fate: Fate, heading: Str, rows: List<Row>, scale: Tenths) {
  live members = rows.filter(row => row.fate() == fate)

  if not @members.is_empty() {
    <div class="group {fate.name}">
      <h4>{heading} <small>"mean wait, min"</small></h4>
      <ul>
        for row in @members {
          <li class="pair">
            <div class="park">
              <b>{row.name}</b>
              if row.change() is some(change) and change != 0 {
                <Change amount={change}>{change_in_wait(change)}</Change>
              }
            </div>
            for bar in row.bars { <BarLine bar={bar} scale={scale}/> }
          </li>
        }
      </ul>
    </div>
  }
}

view BarLine(bar: Bar, scale: Tenths) {
  <div class="line">
    <small>"Plan {bar.plan}"</small>
    <div class="track">
      if bar.mean is some(mean) {
        color = rings.wait_color(F32(mean) / 10).to_srgb() * 255
        <span
          class="bar"
          style.width="{F64(mean) * 100.0 / F64(scale)}%"
          style.background-color="rgb({color.r.round()} {color.g.round()} {color.b.round()})"
        ></span>
      }
      <span class="figure">
        {if bar.is_there { words.wait(bar.mean) } else { "not there" }}
      </span>
    </div>
  </div>
}
