// What a client brings into the next month, once their hours in this one are worked.
import ./client { Client, fee_if_covered }
import ./deal { Milestone, Retainer, billed_past, count_finished, total_left }
import ./suggestions { is_fair }
import ./units { Hours, hours_in_longest_month }

// The work that it takes to finish the first `count` milestones.
spec fn work_for(milestones: [Milestone], count: Int) -> Int {
  require 0 <= count <= milestones.size

  milestones[..count].sum(it => it.hours - it.done)
}

// `left` has just the milestones that `work` doesn't finish, and each is that much nearer its end.
spec fn is_left_of(left: [Milestone], all: [Milestone], work: Int) -> Bool {
  gone = all.size - left.size
  gone >= 0 and work_for(all, gone) <= work and every at in 0..left.size {
    (now, was) = (left[at], all[gone + at])
    (now.name == was.name and now.hours == was.hours and now.fee == was.fee)
      and work_for(left, at + 1) == work_for(all, gone + at + 1) - work
  }
}

fn milestones_left(all: [Milestone], work: Hours) -> List<Milestone> {
  claim is_left_of(result, all, work)

  finished = count_finished(all, work)
  next = all.get(finished) else return []
  [Milestone { ..next, done: next.done + work - total_left(all[..finished]) }] + all[finished + 1..]
}

fn hours_unworked(retainer: Retainer, work: Hours) -> Int { max(retainer.bought() - work, 0) }

// The time that all their work and meetings would take next month.
pub fn time_next_month(client: Client) -> Int {
  client.meetings + match client.deal {
    :hourly(hourly) => hourly.offered
    :milestones(all) => max(total_left(all) - client.work(), 0)
    :retainer(it) => hours_unworked(it, client.work()) + it.included + it.extra_offered
  }
}

pub spec fn has_finished(client: Client) -> Bool {
  client.deal is :milestones(all)
    and work_for(all, all.size) <= max(client.hours - client.meetings, 0)
}

// `next` is the client a month after `last`, whatever hours they're then given. It calls none of
// the code that it checks.
pub spec fn follows(next: Client, last: Client) -> Bool {
  work = max(last.hours - last.meetings, 0)
  next == Client { ..last, deal: next.deal, promised: next.promised, hours: next.hours }
    and match (last.deal, next.deal) {
      (:hourly(was), :hourly(now)) => now == was and next.promised == last.promised
      (:milestones(all), :milestones(left)) =>
        is_left_of(left, all, work) and next.promised == max(last.promised - work, 0)
      (:retainer(was), :retainer(now)) => now == Retainer { ..was, carried: now.carried }
        and now.carried == max(was.carried + was.included - work, 0)
        and next.promised == last.promised
      else => false
    }
}

// They start at their promised time. It's none if they leave.
pub fn carry_over(client: Client) -> Client? {
  require time_next_month(client) <= hours_in_longest_month
  claim (result is none) == has_finished(client)
  claim if result is some(next) {
    follows(next, client)
      and next.meetings + next.deal.offered() == time_next_month(client)
      and next.hours == min(next.promised_hours(), next.most_hours())
  }

  var next = copy client
  match client.deal {
    :hourly(_) => {}
    :milestones(all) => {
      left = milestones_left(all, client.work())
      if left.is_empty() { return none }
      next.deal = :milestones(left)
      next.promised = max(client.promised - client.work(), 0)
    }
    :retainer(it) =>
      next.deal = :retainer(Retainer { ..it, carried: hours_unworked(it, client.work()) })
  }

  // Storage that's edited by hand can promise more work than there is.
  next.hours = min(next.promised_hours(), next.most_hours())
  next
}

// One client in a run of months, with any hours in each.
spec fn is_run(months: [Client]) -> Bool {
  months.size > 0 and every at in 1..months.size { follows(months[at], months[at - 1]) }
}

spec fn work_in(months: [Client]) -> Int { months.sum(it => max(it.hours - it.meetings, 0)) }

// The fees of the milestones whose last hour is among the first `work`.
spec fn fees_covered(all: [Milestone], work: Int) -> Int {
  range_list(0, all.size).sum(at => fee_if_covered(all, at, work))
}

// However the hours are split, a month pays for just the milestones whose last hour it covers.
pub proof fn a_milestone_is_paid_once(months: [Client], all: List<Milestone>, now: Size) {
  require is_run(months) and months[0].deal == :milestones(all) and now < months.size
  claim months[now].pay()
    == fees_covered(all, work_in(months[..now + 1])) - fees_covered(all, work_in(months[..now]))

  the_rest_is_left(months, all, now)
  client = months[now]
  :milestones(left) = client.deal else return
  (earlier, work) = (work_in(months[..now]), max(client.hours - client.meetings, 0))
  prove client.pay() == fees_covered(left, work)
  what_is_left_pays_the_rest(left, all, earlier, work)
}

proof fn what_is_left_pays_the_rest(left: [Milestone], all: [Milestone], earlier: Int, work: Int) {
  require is_left_of(left, all, earlier) and work >= 0
  claim fees_covered(left, work) == fees_covered(all, earlier + work) - fees_covered(all, earlier)

  gone = all.size - left.size
  prove every at in 0..gone {
    fee_if_covered(all, at, earlier + work) == fee_if_covered(all, at, earlier)
  }

  prove every at in gone..all.size {
    fee_if_covered(all, at, earlier) == 0
      and fee_if_covered(all, at, earlier + work) == fee_if_covered(left, at - gone, work)
  }

  prove every count in 0..=all.size {
    range_list(0, max(count - gone, 0)).sum(at => fee_if_covered(left, at, work))
      == range_list(0, count).sum(at => fee_if_covered(all, at, earlier + work))
        - range_list(0, count).sum(at => fee_if_covered(all, at, earlier))
  }
}

proof fn the_rest_is_left(months: [Client], all: List<Milestone>, now: Size) {
  require is_run(months) and months[0].deal == :milestones(all) and now < months.size
  claim months[now].deal is :milestones(left) and is_left_of(left, all, work_in(months[..now]))

  if now == 0 { return }
  the_rest_is_left(months, all, now - 1)
}

// The hours that the fees of these months have bought, and that are still unworked after them.
spec fn still_bought(months: [Client], terms: Retainer) -> Int {
  last = months.last() else return terms.carried
  bought = still_bought(months[..months.size - 1], terms) + terms.included
  bought - min(bought, max(last.hours - last.meetings, 0))
}

// In any later month, only work past all that the fees have bought is billed, or can be taken.
pub proof fn bought_hours_are_never_billed_or_taken(months: [Client], terms: Retainer, now: Size) {
  require is_run(months) and months[0].deal == :retainer(terms) and now < months.size

  spec client = months[now]
  spec bought = still_bought(months[..now], terms) + terms.included
  claim client.pay()
    == terms.fee
      + terms.extra_rate * billed_past(bought, client.hours - client.meetings, terms.block)
  claim every after: Client {
    if is_fair(client, after) { after.hours >= min(client.hours, client.meetings + bought) }
  }

  the_unworked_hours_are_carried(months, terms, now)
}

proof fn the_unworked_hours_are_carried(months: [Client], terms: Retainer, now: Size) {
  require is_run(months) and months[0].deal == :retainer(terms) and now < months.size
  claim months[now].deal is :retainer(it)
    and it == Retainer { ..terms, carried: it.carried }
    and it.carried == still_bought(months[..now], terms)

  if now > 0 { the_unworked_hours_are_carried(months, terms, now - 1) }
}
