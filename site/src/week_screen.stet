// The facilitator's view of the week.
import locale
import ../../src/weeks
import ./layout { Shell }

view WeekScreen() at "/week" in Shell {
  live time_zone = await Server.weeks.time_zone()

  <title>"This week"</title>
  <hgroup>
    <h1>"This week"</h1><p>"What each person has asked for, and what's coming their way."</p>
  </hgroup>
  <TimeZone name={@time_zone}/>
}

view TimeZone(name: Str) {
  <div class="row">
    <p class="muted">"A new week starts as Sunday turns to Monday, {name} time."</p>
    if locale.zone_name() is some(here) and here != name {
      <button on.click={await Server.weeks.set_time_zone(here)}>"Use {here} time"</button>
    }
  </div>
}
