// Tests a month by taking a client away, and refilling their time with the others' spare work.
import ./client { Client, more_time_never_pays_less }
import ./division { do_as_well }
import ./month { Month }
import ./units { Cents }

// The position of the client who pays most. Of two who pay the same, it's the earlier.
pub fn biggest_client(month: Month) -> Size? {
  claim (result is none) == month.clients.is_empty()
  claim if result is some(at) {
    at < month.clients.size
      and every other in month.clients { other.pay() <= month.clients[at].pay() }
  }

  if month.clients.is_empty() { return none }
  var biggest: Size = 0
  for at, client in month.clients {
    if client.pay() > month.clients[biggest].pay() { biggest = at }
  }

  biggest
}

// `emptied` is the month just after the client has gone.
pub data Loss { client: Client, emptied: Month, refilled: Month }

spec fn is_refill(refilled: Month, emptied: Month, hours: Int) -> Bool {
  refilled.has_clients_of(emptied)
    and refilled.used_hours() <= hours
    and every at, client in refilled.clients { client.hours >= emptied.clients[at].hours }
}

// No other way to refill the time keeps more promises, or as many for more pay.
spec fn Loss.is_unbeaten(self, hours: Int) -> Bool {
  every rival: Month {
    if is_refill(rival, @emptied, hours) { do_as_well(@refilled.clients, rival.clients) }
  }
}

pub fn lose(month: Month, at: Size) -> Loss {
  require at < month.clients.size
  claim result.client == month.clients[at] and result.emptied.clients == month.clients.without(at)

  // The cost is what the month paid, less what it pays once it's refilled.
  claim result.cost() == month.pay() - result.refilled.pay()
  claim result.refilled.pay() == month.pay() - result.client.pay() + result.recovered()

  // Hours that were free already aren't used, since that would hide part of the cost.
  claim result.refilled.used_hours() <= month.used_hours()
  claim result.idle_hours() == month.used_hours() - result.refilled.used_hours()

  // The others keep their terms, and every hour that they had.
  claim result.refilled.clients.size == result.emptied.clients.size
  claim every other in 0..result.emptied.clients.size {
    (before, after) = (result.emptied.clients[other], result.refilled.clients[other])
    after == Client { ..before, hours: after.hours } and after.hours >= before.hours
  }

  claim result.is_unbeaten(month.used_hours())

  // Losing a client never costs more than they paid.
  claim result.cost() <= result.client.pay()

  client = month.clients[at]
  var emptied = month
  emptied.remove(at)
  var refilled = emptied
  refilled.fill(client.hours)
  proof adding_hours_never_pays_less(emptied.clients, refilled.clients)
  Loss { client, emptied, refilled }
}

proof fn adding_hours_never_pays_less(before: [Client], after: [Client]) {
  require after.size == before.size
  require every at, client in after {
    client == Client { ..before[at], hours: client.hours } and client.hours >= before[at].hours
  }

  claim before.sum(it => it.owes(it.hours)) <= after.sum(it => it.owes(it.hours))

  if before.is_empty() { return }
  last = before.size - 1
  adding_hours_never_pays_less(before[..last], after[..last])
  more_time_never_pays_less(before[last], before[last].hours, after[last].hours)
}

pub fn lose_biggest(month: Month) -> Loss? {
  claim (result is none) == month.clients.is_empty()
  claim if result is some(loss) {
    month.clients.has(loss.client)
      and (every other in month.clients { other.pay() <= loss.client.pay() })
      and loss.cost() == month.pay() - loss.refilled.pay()
  }

  // It's that client who has gone, and their hours are refilled as well as they can be.
  claim if result is some(loss) {
    (any at, client in month.clients {
      client == loss.client and loss.emptied.clients == month.clients.without(at)
    })
      and is_refill(loss.refilled, loss.emptied, month.used_hours())
      and loss.is_unbeaten(month.used_hours())
  }

  lose(month, try biggest_client(month))
}

pub fn Loss.recovered(self) -> Cents { @refilled.pay() - @emptied.pay() }

// It's negative if the other work pays better than the client did.
pub fn Loss.cost(self) -> Cents { @client.pay() - @recovered() }

// The client's hours for which no paid work was found.
pub fn Loss.idle_hours(self) -> Int {
  @emptied.used_hours() + @client.hours - @refilled.used_hours()
}
