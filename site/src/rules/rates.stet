// What an hour earns on paper, and what it earns once unpaid time and late payment are counted.
import ./client { Client }
import ./deal { count_finished, total_fees, total_hours }
import ./units { Cents, Percent, divide_rounded, is_rounded }

// What it would cost to borrow the client's pay, at a yearly `interest`, for the days that it's
// late.
pub fn cost_of_waiting(client: Client, interest: Percent) -> Cents {
  claim is_rounded(result, client.owes(client.hours) * interest * client.days_late, 36_500)

  // Waiting never adds to the pay or costs more than all of it, and a prompt client costs nothing.
  claim 0 <= result <= client.owes(client.hours)
  claim if client.days_late == 0 { result == 0 }

  divide_rounded(client.pay() * interest * client.days_late, 100 * 365)
}

// What's left after the cost of waiting, over all the hours. It's none if there are no hours.
pub fn true_rate(clients: [Client], interest: Percent) -> Cents? {
  spec hours = clients.sum(it => it.hours)
  claim (result is none) == (hours == 0)
  claim if result is some(rate) {
    rate >= 0
      and is_rounded(rate, clients.sum(it => it.pay() - cost_of_waiting(it, interest)), hours)
  }

  per_hour(clients.sum(it => it.pay() - cost_of_waiting(it, interest)), clients.sum(it => it.hours))
}

// The pay over just the hours that it's for. Until a milestone is finished, it's the first one's.
pub fn paper_rate(client: Client) -> Cents? {
  match client.deal {
    :hourly(hourly) => hourly.rate
    :retainer(retainer) => per_hour(client.pay(), max(client.paid_hours(), retainer.included))
    :milestones(milestones) => {
      counted = min(max(count_finished(milestones, client.work()), 1), milestones.size)
      per_hour(total_fees(milestones[..counted]), total_hours(milestones[..counted]))
    }
  }
}

fn per_hour(amount: Cents, hours: Int) -> Cents? {
  if hours > 0 { divide_rounded(amount, hours) } else { none }
}
