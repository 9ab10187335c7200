import widgets/tooltips
import ./views/planner { Planner }

view Page() {
  <div class="page">
    <header class="masthead">
      <hgroup>
        <h1>"Six Clients, " <em>"One Month"</em></h1>
        <p>"Slide your hours among your clients, and see what they really pay, and when."</p>
      </hgroup>
    </header>
    <main>
      <Planner/>
    </main>
    <tooltips.Tooltips/>
  </div>
}
