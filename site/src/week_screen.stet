// The facilitator's view of the week.
import locale
import extra/data_table
import ../../src/overview
import ../../src/weeks
import ./layout { Shell }

view WeekScreen() at "/week" in Shell {
  live time_zone = await Server.weeks.time_zone()
  live rows = await Server.overview.this_week()
  live columns = [
    data_table.column("name", "Performer"),
    data_table.column("allowance", "Can take"),
    data_table.column("is_read_first", "Read first"),
    data_table.column("opened", "Opened"),
    data_table.column("on_offer", "On offer"),
    data_table.column("waiting", "Waiting behind"),
    data_table.column("set_aside", "Set aside"),
  ]
  live table = data_table.table(@rows, row => row.id, @columns, default_sort: "name")

  <title>"This week"</title>
  <hgroup>
    <h1>"This week"</h1><p>"What each person has asked for, and what's coming their way."</p>
  </hgroup>
  <div class="card table-card">
    <data_table.DataTable
      table={@table}
      label="Performers"
      empty="Nobody else has shared a scene yet."
    >
      view cell(row, field) {
        if field == "allowance" and row.allowance is none {
          <span class="muted">"Hasn't said"</span>
        } else if field == "is_read_first" {
          if row.is_read_first { <span class="badge primary">"On"</span> } else { "Off" }
        } else {
          "{@table.cell_text(row, field)}"
        }
      }
    </data_table.DataTable>
  </div>
  <TimeZone name={@time_zone}/>
}

view TimeZone(name: Str) {
  <div class="row">
    <p class="muted">"A new week starts as Sunday turns to Monday, {name} time."</p>
    if locale.zone_name() is some(here) and here != name {
      <button on.click={await Server.weeks.set_time_zone(here)}>"Use {here} time"</button>
    }
  </div>
}
