// Compares each client's rate on paper with what's left of it.
import fields
import extra/data_table { Query, column }
import ../plan
import ../preferences
import ../rules/client { Client, Color }
import ../rules/rates { cost_of_waiting, paper_rate, true_rate }
import ../rules/units { Cents, Percent }
import ./amount { Amount }
import ./number_field { NumberField }
import ../words { hours, percent_of }

data RateRow {
  name: Text,
  color: Color,
  paper_rate: Cents?,
  meetings: Int,
  unpaid_work: Int,
  waiting: Cents,
  true_rate: Cents?,
}

RateRow is fields.Fields

fn row_of(client: Client, interest: Percent) -> RateRow {
  RateRow {
    name: client.name,
    color: client.color,
    paper_rate: paper_rate(client),
    meetings: client.meeting_hours(),
    unpaid_work: client.unpaid_work(),
    waiting: cost_of_waiting(client, interest),
    true_rate: true_rate([client], interest),
  }
}

pub view RateTable() {
  var sort = ""
  live columns = [
    column("name", "Client"),
    column("paper_rate", "Rate on paper"),
    column("meetings", "Meetings"),
    column("unpaid_work", "Unpaid work"),
    column("waiting", "Cost of lateness"),
    column("true_rate", "True rate"),
    column("bar", "True against paper", cell_class: "wide-only", has_data: false),
  ]
  live rows = plan.month.clients.map(it => row_of(it, preferences.interest))

  // One page has them all. A table with no pages would draw only the rows that are in view.
  live query = Query { sort: @sort, page_size: max(@rows.size, 1) }
  live table = data_table.table(
    @rows,
    row => row.name,
    @columns,
    @query,
    default_sort: "-true_rate",
    on.query: @sort = value.sort,
  )
  live top_rate = @rows.map(it => max(it.paper_rate else 0, it.true_rate else 0)).max() else 0

  <section class="card full rates">
    <header>
      <h2>"What an hour really earns"</h2>
      <label class="inline-field">
        "Waiting for late money costs me"
        <NumberField
          aria-label="Yearly cost of late money"
          number={preferences.interest}
          narrow={Percent.of}
          rule="Use a whole number from 0 to 100."
          on.enter={preferences.set_interest(value)}
        />
        "% a year"
      </label>
    </header>
    <data_table.Table
      table={@table}
      label="Hourly rates"
      empty="There are no clients to compare yet."
    >
      view cell(row, field) { <Cell row={row} field={field} top_rate={@top_rate}/> }
    </data_table.Table>
  </section>
}

view Cell(row: RateRow, field: Str, top_rate: Cents) {
  match field {
    "name" => <span class="name tint-{row.color.name}"><i class="dot"></i>{row.name}</span>
    "paper_rate" => <Amount cents={row.paper_rate}/>
    "meetings" => "{hours(row.meetings)}"
    "unpaid_work" => "{hours(row.unpaid_work)}"
    "waiting" => <Amount cents={row.waiting}/>
    "true_rate" => <b><Amount cents={row.true_rate}/></b>
    else => <RateBar row={row} top_rate={top_rate}/>
  }
}

view RateBar(row: RateRow, top_rate: Cents) {
  <div class="rate-bar tint-{row.color.name}" aria-hidden="true">
    <span class="pale" style.width="{percent_of(row.paper_rate else 0, top_rate)}%"></span>
    <span class="solid" style.width="{percent_of(row.true_rate else 0, top_rate)}%"></span>
  </div>
}
