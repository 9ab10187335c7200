// The screen on which a month is planned.
import ../plan
import ./arrivals { Arrivals }
import ./clients { Clients }
import ./figures { Figures }
import ./hours_bar { HoursBar, HoursLegend }
import ./moves { Moves }
import ./rate_table { RateTable }
import ./words { month_name }

pub view Planner() {
  <Figures/>
  <div class="planner">
    <MonthStrip/>
    <Clients/>
    <div class="advice"><Moves/><Arrivals/></div>
    <RateTable/>
  </div>
}

view MonthStrip() {
  <section class="card month full">
    <header>
      <h2>{month_name(plan.month.period)}</h2>
      <HoursLegend month={plan.month}/>
    </header>
    <HoursBar month={plan.month} label="The month's hours"/>
  </section>
}
