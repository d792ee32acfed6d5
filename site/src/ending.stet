// The card that closes the season.
import fields
import extra/data_table { column }
import ./accounts { Accounts }
import ./card { Card }
import ./game
import ./rules/brood { Name }
import ./rules/fate { fate_of, year_after }
import ./this_tab

data DayRow { day: Int, dockings: Int, sipped: Int, burned: Int, fed: Int }
DayRow is fields.Fields

table headline(fledglings: Int) -> Str {
  0    => "Not quite ready"
  1    => "One takes wing"
  else => "An empty nest"
}

pub view EndingCard() {
  live brood = this_tab.season.brood()
  live fledglings = Name.all.count(name => fate_of(@brood.chick(name)) != :stays)
  live best = this_tab.records.standing(this_tab.season.year).best

  <Card heading={headline(@fledglings)}>
    <p id="fates">
      for name in Name.all {
        chick = @brood.chick(name)
        <span>
          <b>{name.label}</b>", at {chick.grams().to_fixed(2)} g, {fate_of(chick).words}. "
        </span>
      }
    </p>
    <Days/>
    <Accounts ledger={this_tab.season.ledger()} opening="Began with"/>
    <p id="score" class="muted">
      "She fed them {this_tab.season.fed().with_noun("sip", "sips")}. Your best is {@best}."
    </p>
    view footer() {
      <button class="primary" on.click={game.start_over(year_after(this_tab.season))}>
        "Raise another brood"
      </button>
    }
  </Card>
}

fn row_for(index: Int) -> DayRow {
  entry = this_tab.season.entries[index]
  DayRow {
    day: index + 1,
    dockings: entry.dockings,
    sipped: entry.sipped,
    burned: entry.burned,
    fed: entry.fed(),
  }
}

view Days() {
  live columns = [
    column("day", "Day", sortable: false),
    column("dockings", "Dockings", sortable: false, numeric: true),
    column("sipped", "Sipped", sortable: false, numeric: true),
    column("burned", "Burned", sortable: false, numeric: true),
    column("fed", "Fed", sortable: false, numeric: true),
  ]
  live rows = List.filled_by(this_tab.season.entries.size, index => row_for(index))
  live days = data_table.table(@rows, row => "{row.day}", @columns)

  <data_table.Table table={@days} label="The season" cards={false}/>
}
