import widgets/tooltips
import ./plan
import ./views/figures { Figures }
import ./views/hours_bar { HoursBar, HoursLegend }
import ./views/words { month_name }

view Page() {
  <div class="page">
    <header class="masthead">
      <hgroup>
        <h1>"Six Clients, " <em>"One Month"</em></h1>
        <p>"Slide your hours among your clients, and see what they really pay, and when."</p>
      </hgroup>
    </header>
    <main>
      <Figures/>
      <section class="card month">
        <header>
          <h2>{month_name(plan.month.period)}</h2>
          <HoursLegend month={plan.month}/>
        </header>
        <HoursBar month={plan.month} label="The month's hours"/>
      </section>
    </main>
    <tooltips.Tooltips/>
  </div>
}
