// The screen on which a month is planned.
import ../plan
import ./arrivals { Arrivals }
import ./clients { Clients }
import ./figures { Figures }
import ./method { Method }
import ./month_strip { MonthStrip }
import ./moves { Moves }
import ./rate_table { RateTable }

pub view Planner() {
  <Figures/>
  <div class="planner">
    <MonthStrip/>
    <Clients/>
    <div class="advice"><Moves/><Arrivals/></div>
    <RateTable/>
    <Method/>
  </div>
}
