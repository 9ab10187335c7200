// What a client brings into the next month, once their hours in this one are worked.
import ./client { Client }
import ./deal { Milestone, Retainer, count_finished, total_left }
import ./units { Hours, hours_in_longest_month }

// The work that it takes to finish the first `count` milestones.
spec fn work_for(milestones: [Milestone], count: Int) -> Int {
  require 0 <= count <= milestones.size

  milestones[..count].sum(it => it.hours - it.done)
}

// `left` has just the milestones that `work` doesn't finish, and each is that much nearer its end.
spec fn is_left_of(left: [Milestone], all: [Milestone], work: Int) -> Bool {
  gone = all.size - left.size
  gone >= 0 and work_for(all, gone) <= work and every at in 0..left.size {
    (now, was) = (left[at], all[gone + at])
    (now.name == was.name and now.hours == was.hours and now.fee == was.fee)
      and work_for(left, at + 1) == work_for(all, gone + at + 1) - work
  }
}

fn milestones_left(all: [Milestone], work: Hours) -> List<Milestone> {
  claim is_left_of(result, all, work)

  finished = count_finished(all, work)
  next = all.get(finished) else return []
  [Milestone { ..next, done: next.done + work - total_left(all[..finished]) }] + all[finished + 1..]
}

fn hours_unworked(retainer: Retainer, work: Hours) -> Int { max(retainer.bought() - work, 0) }

// The time that all their work and meetings would take next month.
pub fn time_next_month(client: Client) -> Int {
  client.meetings + match client.deal {
    :hourly(hourly) => hourly.offered
    :milestones(all) => max(total_left(all) - client.work(), 0)
    :retainer(it) => hours_unworked(it, client.work()) + it.included + it.extra_offered
  }
}

pub spec fn has_finished(client: Client) -> Bool {
  client.deal is :milestones(all)
    and work_for(all, all.size) <= max(client.hours - client.meetings, 0)
}

// `next` is the client a month after `last`, whatever hours they're then given. It calls none of
// the code that it checks.
pub spec fn follows(next: Client, last: Client) -> Bool {
  work = max(last.hours - last.meetings, 0)
  next == Client { ..last, deal: next.deal, promised: next.promised, hours: next.hours }
    and match (last.deal, next.deal) {
      (:hourly(was), :hourly(now)) => now == was and next.promised == last.promised
      (:milestones(all), :milestones(left)) =>
        is_left_of(left, all, work) and next.promised == max(last.promised - work, 0)
      (:retainer(was), :retainer(now)) => now == Retainer { ..was, carried: now.carried }
        and now.carried == max(was.carried + was.included - work, 0)
        and next.promised == last.promised
      else => false
    }
}

// They start at their promised time. It's none if they leave.
pub fn carry_over(client: Client) -> Client? {
  require time_next_month(client) <= hours_in_longest_month
  claim (result is none) == has_finished(client)
  claim if result is some(next) {
    follows(next, client)
      and next.meetings + next.deal.offered() == time_next_month(client)
      and next.hours == min(next.promised_hours(), next.most_hours())
  }

  var next = copy client
  match client.deal {
    :hourly(_) => {}
    :milestones(all) => {
      left = milestones_left(all, client.work())
      if left.is_empty() { return none }
      next.deal = :milestones(left)
      next.promised = max(client.promised - client.work(), 0)
    }
    :retainer(it) =>
      next.deal = :retainer(Retainer { ..it, carried: hours_unworked(it, client.work()) })
  }

  // Storage that's edited by hand can promise more work than there is.
  next.hours = min(next.promised_hours(), next.most_hours())
  next
}
