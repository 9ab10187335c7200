// Ways to move hours that keep more of her promises, or else earn more.
import ./client { Client, work_missed }
import ./division { do_as_well, score_of }
import ./month { Month }
import ./sharing { Score }
import ./units { Hours }

// Other files can't build one of these, so the claims cover all that the page can suggest.
pub type Suggestion { pub readonly before: Month, pub readonly after: Month }
  // It never exceeds the hours in the month.
  claim @after.period == @before.period and @after.capacity == @before.capacity
  claim @after.clients.sum(it => it.hours) <= @before.capacity
  // It leaves the payments from earlier months alone.
  claim @after.awaited == @before.awaited
  // It never takes promised hours.
  claim @after.clients.size == @before.clients.size
  claim every at in 0..@before.clients.size { is_fair(@before.clients[at], @after.clients[at]) }
  // No less of the work that she promised gets done, and she only gives up pay for more of it.
  claim work_missed(@after.clients) <= work_missed(@before.clients)
  claim @after.pay() > @before.pay() or work_missed(@after.clients) < work_missed(@before.clients)

// Only the hours change, and a client who loses some still gets all the work that was promised,
// and all that their monthly fee includes, on top of all that earlier fees bought.
pub spec fn is_fair(before: Client, after: Client) -> Bool {
  work = after.hours - after.meetings
  keeps_promise = match after.deal {
    :retainer(it) => work >= it.carried + it.included and work >= it.carried + after.promised
    else => after.promised == 0 or work >= after.promised
  }

  after == Client { ..before, hours: after.hours }
    and (after.hours >= before.hours or keeps_promise)
}

// The month has just these clients, takes promised hours from none and stays within `capacity`.
spec fn is_fair_month_for(month: Month, clients: [Client], capacity: Int) -> Bool {
  month.capacity == capacity
    and month.clients.sum(it => it.hours) <= capacity
    and month.clients.size == clients.size
    and every at in 0..clients.size { is_fair(clients[at], month.clients[at]) }
}

// No fair way to arrange the hours does better.
pub spec fn is_best_month_for(month: Month, clients: [Client], capacity: Int) -> Bool {
  is_fair_month_for(month, clients, capacity) and every rival: Month {
    if is_fair_month_for(rival, clients, capacity) { do_as_well(month.clients, rival.clients) }
  }
}

pub fn Suggestion.gain(self) -> Int { @after.pay() - @before.pay() }

pub fn Suggestion.promised_work_covered(self) -> Int { @before.work_short() - @after.work_short() }

// The figures beside a suggestion are exact, and show a loss only beside a promise that it mends.
pub proof fn a_suggestion_shows_how_it_helps(suggestion: Suggestion) {
  spec before = suggestion.before
  spec after = suggestion.after
  claim before.pay() + suggestion.gain() == after.pay()
  claim work_missed(before.clients) - suggestion.promised_work_covered()
    == work_missed(after.clients)
  claim suggestion.promised_work_covered() >= 0
  claim suggestion.gain() > 0 or suggestion.promised_work_covered() > 0
}

fn helps(before: Month, after: Month) -> Bool {
  (before.work_short() - after.work_short(), after.pay() - before.pay()) > (0, 0)
}

// Rearranges the whole month at once. It's none if the month can't be improved.
pub fn best_month(month: Month) -> Suggestion? {
  claim if result is some(suggestion) { suggestion.before == month }

  // If there's none, the month itself is the best.
  claim is_best_month_for(result?.after else month, month.clients, month.capacity)

  after = month.at_its_best()
  if helps(month, after) { Suggestion { before: month, after } } else { none }
}

// No two clients both gain hours, or both lose some.
spec fn is_single_move(before: Month, after: Month) -> Bool {
  after.clients.size == before.clients.size and every second in 0..before.clients.size {
    every first in 0..second {
      one = after.clients[first].hours - before.clients[first].hours
      other = after.clients[second].hours - before.clients[second].hours
      min(one, other) <= 0 <= max(one, other)
    }
  }
}

// The best move to each client, for those who have one that helps. The best of them comes first.
pub fn single_moves(month: Month) -> List<Suggestion> {
  claim every suggestion in result { suggestion.before == month }
  claim every suggestion in result { is_single_move(month, suggestion.after) }
  claim every at in 1..result.size {
    do_as_well(result[at - 1].after.clients, result[at].after.clients)
  }

  var found = List<Suggestion>()
  for to in 0..month.clients.size {
    after = after_move(month, best_move(month, to))
    if helps(month, after) { found.push(Suggestion { before: month, after }) }
  }

  found.sorted_by(it => (-it.promised_work_covered(), -it.gain()))
}

// One client gets more hours. Free hours are used first, and the rest are `taken` from another.
data Move { to: Size, given: Hours, from: Size, taken: Hours }

fn after_move(month: Month, move: Move) -> Month {
  claim is_single_move(month, result)

  donor = month.clients[move.from]
  var after = month
  after.slide(move.from, max(donor.hours - move.taken, donor.reserved_hours()))
  after.slide(move.to, after.clients[move.to].hours + move.given)
  after
}

fn best_move(month: Month, to: Size) -> Move {
  (receiver, free) = (month.clients[to], month.free_hours())
  var best = Move { to, given: 0, from: to, taken: 0 }
  var best_score = Score {}
  for from in donors_in_order(month) {
    donor = month.clients[from]
    spare = if from == to { 0 } else { donor.hours - donor.reserved_hours() }
    for given in 1..=min(free + spare, receiver.most_hours() - receiver.hours) {
      taken = max(given - free, 0)
      score = effect(receiver, given).plus(effect(donor, -taken))
      if score.beats(best_score) {
        (best, best_score) = (Move { to, given, from, taken }, score)
      }
    }
  }

  best
}

// The first of several equally good donors is used. Milestone clients go last, since hours toward a
// milestone may yet pay.
fn donors_in_order(month: Month) -> List<Size> {
  positions: List<Size> = List.filled_by(month.clients.size, at => at)
  positions.sorted_by(at => month.clients[at].deal is :milestones(_))
}

fn effect(client: Client, more_hours: Int) -> Score { score_of(client, client.hours + more_hours) }
