// The assumptions behind the figures.
pub view Method() {
  <details class="card full method">
    <summary>"How these figures are worked out"</summary>
    <dl>
      <Point title="Hours">
        "Meetings come out of a client's hours first, and the rest is work. A client with no hours has no meetings."
      </Point>
      <Point title="Pay">
        "Milestones are done in order, and each pays nothing until all its hours are covered. "
        "A monthly fee is owed in full, and only the hours past those that it includes, and any carried over, are billed."
      </Point>
      <Point title="Blocks">
        "The month's work is rounded up to whole blocks on the invoice, which takes none of your time. "
        "With a monthly fee, that begins once you pass the hours that it includes, and any carried over."
      </Point>
      <Point title="True rate">
        "It's the pay, less interest for the days that it's late, over every hour that you spend or still owe. "
        "A client on a monthly fee counts for at least their meetings and included hours. "
        "A milestone's earlier hours count once it pays. Hours carried over don't, since their own month counted them. "
        "Agreed terms don't lower it."
      </Point>
      <Point title="Dates">
        "A monthly fee is invoiced on the first day, and hours on the last. "
        "A milestone is invoiced when it's finished, with the work spread evenly over the month."
      </Point>
      <Point title="Suggestions">
        "They cover the work that you've promised first, and then go for the most pay, whenever that arrives. "
        "You can slide below a promise, but a suggestion never will."
      </Point>
      <Point title="Finishing a month">
        "Unfinished milestones, a monthly fee's unworked hours and the payments that you haven't received go on to the next month. "
        "Only the payments expected within the month start ticked as received, so a late one stays until you tick it. "
        "Carried payments are no part of its pay or rates. The arrows only move a month's own dates."
      </Point>
      <Point title="Losing a client">
        "The biggest is the one who pays most, or of several, the one who costs most to lose. "
        "As planned, only their hours go to the best work that your other clients have. "
        "At your best, all the unpromised hours are rearranged, both with them and without them. "
        "To count a prospect, add their hourly or milestone work and give it no hours."
      </Point>
    </dl>
  </details>
}

view Point(title: Str, children: view()) {
  <div><dt>{title}</dt><dd>children()</dd></div>
}
