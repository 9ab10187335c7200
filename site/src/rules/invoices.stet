// What a client is invoiced for, and on which day of the month.
import ./client { Client }
import ./deal { Milestone, Retainer, billed_past, count_finished, in_whole_blocks, total_left }
import ./payment { Charge }
import ./units { Cents, Hours }

// The first of the month is day 1.
pub type Day = Int

pub data Invoice { charge: Charge, amount: Cents, sent: Day }

// Whether the client owes this very amount for this charge, and it's invoiced on the right day. It
// calls none of the code that it checks.
pub spec fn Invoice.is_owed_by(self, client: Client, last_day: Day) -> Bool {
  work = client.hours - client.meetings
  match (client.deal, @charge) {
    (:hourly(hourly), :hours(count)) => count == in_whole_blocks(work, hourly.block)
      and @amount == hourly.rate * count
      and @sent == last_day
    (:retainer(retainer), :monthly_fee) => @amount == retainer.fee and @sent == 1
    (:retainer(retainer), :extra_hours(count)) => count
        == billed_past(retainer.carried + retainer.included, work, retainer.block)
      and @amount == retainer.extra_rate * count
      and @sent == last_day
    (:milestones(all), _) => any at in 0..all.size { @is_for_milestone(all, at, work, last_day) }
    else => false
  }
}

// It's sent on the first day by whose end an even pace has covered the milestone.
pub spec fn Invoice.is_for_milestone(
  self,
  all: [Milestone],
  at: Int,
  work: Int,
  last_day: Day,
) -> Bool {
  require 0 <= at < all.size

  needed = all[..at + 1].sum(it => it.hours - it.done)
  needed <= work
    and @charge == :milestone(all[at].name)
    and @amount == all[at].fee
    and work * (@sent - 1) < needed * last_day <= work * @sent
}

// A monthly fee is invoiced on the first, a milestone when it's finished, and hours on the last
// day.
pub fn invoices(client: Client, last_day: Day) -> List<Invoice> {
  claim result.sum(it => it.amount) == client.pay()
  claim every invoice in result {
    invoice.amount == 0 or (invoice.amount > 0 and invoice.is_owed_by(client, last_day))
  }

  work = client.work()
  match client.deal {
    :hourly(hourly) => {
      billed = hourly.hours_billed(work)
      [Invoice { charge: :hours(billed), amount: hourly.rate * billed, sent: last_day }]
    }
    :milestones(milestones) => milestone_invoices(milestones, work, last_day)
    :retainer(retainer) => retainer_invoices(retainer, work, last_day)
  }
}

// The work is taken to be spread evenly over the month.
fn milestone_invoices(milestones: [Milestone], work: Hours, last_day: Day) -> List<Invoice> {
  claim result.size == count_finished(milestones, work)
  claim result.sum(it => it.amount) == milestones[..result.size].sum(it => it.fee)
  claim every at, invoice in result { invoice.is_for_milestone(milestones, at, work, last_day) }

  var found = List<Invoice>()
  for at, milestone in milestones[..count_finished(milestones, work)] {
    sent = (total_left(milestones[..at + 1]) * last_day).ceil_div(work)
    found.push(Invoice { charge: :milestone(milestone.name), amount: milestone.fee, sent })
  }

  found
}

fn retainer_invoices(retainer: Retainer, work: Hours, last_day: Day) -> List<Invoice> {
  extra = retainer.extra_billed(work)
  [
    Invoice { charge: :monthly_fee, amount: retainer.fee, sent: 1 },
    Invoice { charge: :extra_hours(extra), amount: retainer.extra_rate * extra, sent: last_day },
  ]
}
