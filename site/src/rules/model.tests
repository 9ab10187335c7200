// A slow, plain version of what hours are worth, written from the README. It calls none of the
// rules, so that it doesn't share their mistakes.
import ./client { Client }

// The hours that each hour of work puts on the invoice. One that isn't yet paid for is billed,
// along with the rest of its block.
pub fn billed_by_hour(bought: Int, offered: Int, block: Int) -> List<Int> {
  var found = List<Int>(), paid_for = bought
  for hour in 1..=bought + offered {
    before = copy paid_for
    if hour > paid_for {
      paid_for = hour
      while paid_for % block != 0 { paid_for += 1 }
    }

    found.push(paid_for - before)
  }

  found
}

// What each hour that a client could be given would add to their pay, in order.
pub fn hour_by_hour(client: Client) -> List<Int> {
  work: List<Int> = match client.deal {
    :hourly(it) => billed_by_hour(0, it.offered, it.block).map(count => count * it.rate)
    :milestones(all) => all.flat_map(it => List.filled(it.hours - it.done - 1, 0) + [Int(it.fee)])
    :retainer(it) => billed_by_hour(it.carried + it.included, it.extra_offered, it.block)
      .map(count => count * it.extra_rate)
  }

  List.filled(client.meetings, 0) + work
}

pub fn time_promised(client: Client) -> Int {
  work: Int = match client.deal {
    :retainer(it) => it.carried + max(client.promised, it.included)
    else => client.promised
  }

  if work == 0 { 0 } else { client.meetings + work }
}

fn promised_work_done(client: Client, hours: Int) -> Int {
  max(min(hours, time_promised(client)) - client.meetings, 0)
}

// The promised work covered, the pay gained, and the hours moved as a negative. More is better.
pub type Merit = (Int, Int, Int)

pub fn merit_of(client: Client, hours: Int) -> Merit {
  earnings = hour_by_hour(client)
  (
    promised_work_done(client, hours) - promised_work_done(client, client.hours),
    earnings[..hours].sum() - earnings[..client.hours].sum(),
    -(hours - client.hours).abs(),
  )
}

pub fn both(a: Merit, b: Merit) -> Merit { (a.0 + b.0, a.1 + b.1, a.2 + b.2) }

pub fn total_merit(clients: [Client], hours: [Int]) -> Merit {
  var total = (0, 0, 0)
  for at, client in clients { total = both(total, merit_of(client, hours[at])) }

  total
}
