// What an hour earns on paper, and what it earns once unpaid time and late payment are counted.
import ./client { Client }
import ./deal { Hourly, Retainer, billed_past, count_finished, total_fees }
import ./units { Cents, Hours, Percent, divide_rounded, is_rounded }

// What it would cost to borrow the client's pay, at a yearly `interest`, for the days that it's
// late.
pub fn cost_of_waiting(client: Client, interest: Percent) -> Cents {
  claim is_rounded(result, client.owes(client.hours) * interest * client.days_late, 36_500)

  // Waiting never adds to the pay or costs more than all of it, and a prompt client costs nothing.
  claim 0 <= result <= client.owes(client.hours)
  claim if client.days_late == 0 { result == 0 }

  divide_rounded(client.pay() * interest * client.days_late, 100 * 365)
}

// The work that goes to a monthly fee's carried hours, which their own month has counted.
pub fn hours_left_out(client: Client) -> Hours { min(client.work(), client.deal.carried()) }

// The time that this month's fee has bought, with its meetings, and that she hasn't given yet.
pub fn hours_owed(client: Client) -> Int {
  :retainer(retainer) = client.deal else return 0
  max(client.meetings + retainer.included - (client.hours - hours_left_out(client)), 0)
}

// The hours of earlier months that this month's milestones pay for.
pub fn hours_worked_earlier(client: Client) -> Int {
  :milestones(all) = client.deal else return 0
  if client.pay() == 0 { return 0 }
  all[..count_finished(all, client.work())].sum(it => it.done)
}

pub fn hours_counted(client: Client) -> Int {
  claim result == hours_counted_spec(client)

  client.hours + hours_owed(client) + hours_worked_earlier(client) - hours_left_out(client)
}

// This checks `hours_counted`. A monthly fee counts in full, and so do the hours that it bought,
// but not those carried over. Once a project pays, the earlier hours of the milestones that are
// covered count too.
pub spec fn hours_counted_spec(client: Client) -> Int {
  match client.deal {
    :retainer(retainer) => max(client.hours - retainer.carried, client.meetings + retainer.included)
    :milestones(all) if client.owes(client.hours) > 0 =>
      client.hours + all[..count_finished(all, client.work())].sum(it => it.done)
    else => client.hours
  }
}

// What's left after the cost of waiting, over the hours that count. It's none if there are none.
pub fn true_rate(clients: [Client], interest: Percent) -> Cents? {
  spec hours = clients.sum(hours_counted_spec)
  claim (result is none) == (hours == 0)
  claim if result is some(rate) {
    rate >= 0
      and is_rounded(rate, clients.sum(it => it.pay() - cost_of_waiting(it, interest)), hours)
  }

  per_hour(clients.sum(it => it.pay() - cost_of_waiting(it, interest)), clients.sum(hours_counted))
}

// Giving a client less time than their fee bought leaves the rate as it is with exactly that time.
// That goes for their own rate too, where they're the only one in the list.
pub proof fn shorting_a_monthly_fee_flatters_no_rate(
  exact: [Client],
  shorted: [Client],
  at: Size,
  interest: Percent,
) {
  require shorted.size == exact.size and at < exact.size
  require exact[at].deal is :retainer(retainer)
    and exact[at].hours == exact[at].meetings + retainer.carried + retainer.included
  require shorted[at] == Client { ..exact[at], hours: shorted[at].hours }
  require shorted[at].hours < exact[at].hours and shorted.without(at) == exact.without(at)
  claim true_rate(shorted, interest) == true_rate(exact, interest)

  prove every other, client in shorted {
    hours_counted_spec(client) == hours_counted_spec(exact[other])
      and client.pay() == exact[other].pay()
      and cost_of_waiting(client, interest) == cost_of_waiting(exact[other], interest)
  }

  prove shorted.sum(hours_counted_spec) == exact.sum(hours_counted_spec)
}

spec fn in_single_hours(client: Client) -> Client {
  match client.deal {
    :hourly(it) => Client { ..client, deal: :hourly(Hourly { ..it, block: 1 }) }
    :milestones(_) => client
    :retainer(it) => Client { ..client, deal: :retainer(Retainer { ..it, block: 1 }) }
  }
}

// The hours behind the sliders, the strip, the promises and the true rates are the same with any
// block.
pub proof fn rounding_takes_no_time(client: Client) {
  spec plain = in_single_hours(client)
  claim client.most_hours() == plain.most_hours()
  claim client.paid_hours() == plain.paid_hours() and client.unpaid_work() == plain.unpaid_work()
  claim client.promised_hours() == plain.promised_hours()
  claim client.work_short(client.hours) == plain.work_short(client.hours)
  claim hours_counted(client) == hours_counted(plain)
}

// The pay over just the hours that it's for. Until a milestone is finished, it's the first one's.
pub fn paper_rate(client: Client) -> Cents? {
  // A monthly fee's is over the hours that it includes, and any extra ones that are billed.
  claim if client.deal is :retainer(it) {
    extra = billed_past(it.carried + it.included, client.hours - client.meetings, it.block)
    billed = it.included + if it.extra_rate > 0 { extra } else { 0 }
    result is some(rate) and is_rounded(rate, client.owes(client.hours), billed)
  }

  match client.deal {
    :hourly(hourly) => hourly.rate
    :retainer(retainer) => {
      extra = if retainer.extra_rate == 0 { 0 } else { retainer.extra_billed(client.work()) }
      per_hour(client.pay(), retainer.included + extra)
    }
    :milestones(milestones) => {
      counted = min(max(count_finished(milestones, client.work()), 1), milestones.size)
      per_hour(total_fees(milestones[..counted]), milestones[..counted].sum(it => it.hours))
    }
  }
}

fn per_hour(amount: Cents, hours: Int) -> Cents? {
  if hours > 0 { divide_rounded(amount, hours) } else { none }
}
