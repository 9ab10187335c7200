// Tests a month by taking a client away, and refilling their time with the others' spare work.
import ./client { Client, differ_only_in_hours, more_time_never_pays_less, total_owed, work_missed }
import ./division { do_as_well }
import ./month { Month }
import ./units { Cents }

part proofs/loss

// `at` is the client's position in the month, and `emptied` is the month just after they've gone.
pub data Loss { at: Size, client: Client, emptied: Month, refilled: Month }

// Those who stay only gain time, for work that they have, and it comes to at most `hours` in all.
spec fn is_refill(refill: [Client], staying: [Client], hours: Int) -> Bool {
  differ_only_in_hours(refill, staying)
    and refill.sum(it => it.hours) <= hours
    and every at in 0..staying.size {
      staying[at].hours <= refill[at].hours <= staying[at].most_hours()
    }
}

// No other way to refill the time keeps more promises, or as many for more pay.
spec fn is_best_refill(refill: [Client], staying: [Client], hours: Int) -> Bool {
  is_refill(refill, staying, hours) and every rivals: List<Client> {
    if is_refill(rivals, staying, hours) { do_as_well(refill, rivals) }
  }
}

pub fn lose(month: Month, at: Size) -> Loss {
  require at < month.clients.size
  claim result.at == at and result.client == month.clients[at]
  claim result.emptied.clients == month.clients.without(at)

  // The cost is what the month paid, less what it pays once it's refilled.
  claim result.cost() == month.pay() - result.refilled.pay()
  claim result.refilled.pay() == month.pay() - result.client.pay() + result.recovered()

  // The others keep their terms, and every hour that they had. Hours that were free already aren't
  // used, since that would hide part of the cost.
  claim is_best_refill(result.refilled.clients, result.emptied.clients, month.used_hours())
  claim result.idle_hours() == month.used_hours() - result.refilled.used_hours()

  // Losing a client never costs more than they paid.
  claim result.cost() <= result.client.pay()

  client = month.clients[at]
  var emptied = month
  emptied.remove(at)
  var refilled = emptied
  refilled.fill(client.hours)
  proof adding_hours_never_pays_less(emptied.clients, refilled.clients)
  Loss { at, client, emptied, refilled }
}

proof fn adding_hours_never_pays_less(before: [Client], after: [Client]) {
  require differ_only_in_hours(after, before)
  require every at in 0..before.size { after[at].hours >= before[at].hours }
  claim total_owed(before) <= total_owed(after)

  if before.is_empty() { return }
  last = before.size - 1
  adding_hours_never_pays_less(before[..last], after[..last])
  more_time_never_pays_less(before[last], before[last].hours, after[last].hours)
}

spec fn Loss.is_from(self, month: Month) -> Bool {
  month.clients.get(@at) == @client
    and @emptied.clients == month.clients.without(@at)
    and is_best_refill(@refilled.clients, @emptied.clients, month.used_hours())
}

// If the client at `at` pays the same, losing them would leave her more, or as much if they're
// listed no earlier.
spec fn Loss.wins_any_tie(self, month: Month, at: Int) -> Bool {
  require 0 <= at < month.clients.size

  other = month.clients[at]
  other.owes(other.hours) != @client.owes(@client.hours) or every refill: List<Client> {
    if is_best_refill(refill, month.clients.without(at), month.used_hours()) {
      (total_owed(@refilled.clients), @at) <= (total_owed(refill), at)
    }
  }
}

// Loses the client who pays most. Of several, it's the costliest to lose, and then the earliest.
pub fn lose_biggest(month: Month) -> Loss? {
  claim (result is none) == month.clients.is_empty()
  claim if result is some(loss) {
    month.clients.has(loss.client)
      and (every other in month.clients { other.pay() <= loss.client.pay() })
      and loss.cost() == total_owed(month.clients) - total_owed(loss.refilled.clients)
  }

  // It's that client who has gone, and their hours are refilled as well as they can be.
  claim if result is some(loss) { loss.is_from(month) }
  claim if result is some(loss) {
    every at in 0..month.clients.size { loss.wins_any_tie(month, at) }
  }

  top_pay = try month.clients.map(it => it.pay()).max()
  var tied = List<Loss>()
  for at, client in month.clients {
    invariant lists_the_ties(tied, month, top_pay, at)

    if client.pay() == top_pay { tied.push(lose(month, at)) }
  }

  costliest = try tied.max_by(it => it.cost())
  prove every loss in tied { costliest.wins_any_tie(month, loss.at) } by {
    prove (total_owed(costliest.refilled.clients), costliest.at)
      <= (total_owed(loss.refilled.clients), loss.at)
  }

  costliest
}

// The cost of losing her biggest client doesn't depend on the order in which they're listed.
pub proof fn the_biggest_costs_the_same_in_any_order(month: Month, reordered: Month) {
  require is_permutation(month.clients, reordered.clients)
  claim lose_biggest(month)?.cost() == lose_biggest(reordered)?.cost()

  if month.clients.is_empty() { return }

  // Neither order costs more than the other.
  the_biggest_costs_no_more(month, reordered)
  the_biggest_costs_no_more(reordered, month)
}

pub fn Loss.recovered(self) -> Cents { @refilled.pay() - @emptied.pay() }

// It's negative if the other work pays better than the client did.
pub fn Loss.cost(self) -> Cents {
  claim result
    == @client.owes(@client.hours) + total_owed(@emptied.clients) - total_owed(@refilled.clients)

  @client.pay() - @recovered()
}

// The client's hours for which no paid work was found.
pub fn Loss.idle_hours(self) -> Int {
  @emptied.used_hours() + @client.hours - @refilled.used_hours()
}
