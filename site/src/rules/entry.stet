// A client as she types them in, with prices such as 62.50 in place of cents.
import unicode
import ./client { Client, Color }
import ./deal { Deal, Hourly, Milestone, Retainer }
import ./units { Block, Days, Hours, Price, SomeHours, hours_in_longest_month, max_price }

pub type Money = Decimal(2)
pub type Amount = Money where 0 <= it.units <= max_price, "Use an amount from 0 to 10 million."
pub type Name = Text where not unicode.trim(it).is_empty(), "Give it a name."

pub data HourlyEntry { rate: Amount, offered: SomeHours, block: Block? }

// The id tells the form's rows apart. The range of `done` depends on `hours`, so `problem` checks
// it.
pub data MilestoneEntry { key id: Int, name: Name, hours: SomeHours, fee: Amount, done: Int? }

pub data RetainerEntry {
  fee: Amount,
  included: SomeHours,
  extra_rate: Amount?,
  extra_offered: Hours?,
  carried: Hours?,
  block: Block?,
}

pub type DealEntry =
  | hourly(HourlyEntry)
  | milestones(List<MilestoneEntry>)
  | retainer(RetainerEntry)

// An optional number that's left blank counts as zero, or as 1 if it's a block.
pub data Entry {
  name: Name,
  color: Color,
  deal: DealEntry,
  meetings: Hours?,
  promised: Hours?,
  terms: Days?,
  days_late: Days?,
}

pub fn Entry.of(client: Client) -> Entry {
  // The form opens for any client that storage can hold.
  claim never panics

  Entry {
    name: name_or_unnamed(client.name),
    color: client.color,
    deal: DealEntry.of(client.deal),
    meetings: client.meetings,
    promised: client.promised,
    terms: client.terms,
    days_late: client.days_late,
  }
}

// A name that's read from storage may be blank.
fn name_or_unnamed(name: Text) -> Name { Name.of(name) else "Unnamed" }

fn amount(price: Price) -> Amount { Money.units(price) }

fn DealEntry.of(agreed: Deal) -> DealEntry {
  match agreed {
    :hourly(it) =>
      :hourly(HourlyEntry { rate: amount(it.rate), offered: it.offered, block: it.block })
    :milestones(all) => :milestones(List.filled_by(all.size, id => MilestoneEntry {
      id,
      name: name_or_unnamed(all[id].name),
      hours: all[id].hours,
      fee: amount(all[id].fee),
      done: all[id].done,
    }))
    :retainer(it) => :retainer(RetainerEntry {
      fee: amount(it.fee),
      included: it.included,
      extra_rate: amount(it.extra_rate),
      extra_offered: it.extra_offered,
      carried: it.carried,
      block: it.block,
    })
  }
}

// It's for an entry that has no `problem`.
pub fn Entry.client(self) -> Client {
  Client {
    name: unicode.trim(@name),
    color: @color,
    deal: @deal.agreed(),
    meetings: @meetings else 0,
    promised: @promised else 0,
    terms: @terms else 0,
    days_late: @days_late else 0,
  }
}

fn DealEntry.agreed(self) -> Deal {
  match self {
    :hourly(it) =>
      :hourly(Hourly { rate: it.rate.units, offered: it.offered, block: it.block else 1 })
    :milestones(all) => :milestones(all.map(it => Milestone {
      name: unicode.trim(it.name),
      hours: it.hours,
      fee: it.fee.units,
      done: it.done else 0,
    }))
    :retainer(it) => :retainer(Retainer {
      fee: it.fee.units,
      included: it.included,
      extra_rate: it.extra_rate?.units else 0,
      extra_offered: it.extra_offered else 0,
      carried: it.carried else 0,
      block: it.block else 1,
    })
  }
}

// Returns what's wrong with a client whose fields are each fine by themselves.
pub fn Entry.problem(self, others: [Client]) -> Text? {
  if @deal is :milestones(all)
      and all.first_where(it => not (0 <= (it.done else 0) < it.hours)) is some(wrong) {
    return "The hours done on {unicode.trim(wrong.name)} must be fewer than its {wrong.hours}. Use whole hours, from 0 to {wrong.hours - 1}."
  }

  problem_with(@client(), others)
}

fn problem_with(client: Client, others: [Client]) -> Text? {
  (offered, carried) = (client.deal.offered(), client.deal.carried())
  if others.any(it => unicode.name_key(it.name) == unicode.name_key(client.name)) {
    "You already have a client called {client.name}."
  } else if offered == 0 {
    "Add at least one milestone."
  } else if client.promised > offered - carried {
    besides = if carried > 0 { ", besides those carried over" } else { "" }
    "You've promised {client.promised} hours of work, but they only have {offered - carried}{besides}."
  } else if client.meetings + offered > hours_in_longest_month {
    "Their work and meetings come to more than the {hours_in_longest_month} hours in any month."
  } else {
    none
  }
}
