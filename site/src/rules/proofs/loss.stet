// Why the biggest client wins every tie, and costs the same to lose in any order.
part of loss

// `tied` has the loss of each client before `end` who pays `pay`, in order.
spec fn lists_the_ties(tied: [Loss], month: Month, pay: Int, end: Int) -> Bool {
  require 0 <= end <= month.clients.size

  (every loss in tied {
    loss.at < end and loss.is_from(month) and loss.client.owes(loss.client.hours) == pay
  })
    and (every later in 0..tied.size {
      every earlier in 0..later { tied[earlier].at < tied[later].at }
    })
    and every at in 0..end {
      if month.clients[at].owes(month.clients[at].hours) == pay {
        any loss in tied { loss.at == at }
      }
    }
}

// Where the client at `at` is in the other order.
spec fn position_in(reordered: [Client], clients: [Client], at: Int) -> Int {
  require is_permutation(clients, reordered) and 0 <= at < clients.size
  claim 0 <= result < reordered.size and identical(reordered[result], clients[at])
  claim is_permutation(clients.without(at), reordered.without(result))

  reordered.find_where(it => identical(it, clients[at])) else 0
}

// Gives each client in the other order the hours that they have in `refill`.
spec fn same_refill(
  refill: [Client],
  clients: [Client],
  reordered: [Client],
  budget: Int,
) -> List<Client> {
  require is_permutation(clients, reordered) and is_refill(refill, clients, budget)
  claim is_refill(result, reordered, budget)
  claim work_missed(result) == work_missed(refill) and total_owed(result) == total_owed(refill)

  if clients.is_empty() { return [] }
  last = clients.size - 1
  at = position_in(reordered, clients, last)
  rest =
    same_refill(refill[..last], clients[..last], reordered.without(at), budget - refill[last].hours)
  rest[..at] + [refill[last]] + rest[at..]
}

proof fn a_best_refill_is_best_in_any_order(
  refill: [Client],
  clients: [Client],
  reordered: [Client],
  budget: Int,
) {
  require is_permutation(clients, reordered) and is_best_refill(refill, clients, budget)

  spec same = same_refill(refill, clients, reordered, budget)
  claim is_best_refill(same, reordered, budget)

  prove every rivals: List<Client> {
    if is_refill(rivals, reordered, budget) { do_as_well(same, rivals) }
  } by {
    prove do_as_well(refill, same_refill(rivals, reordered, clients, budget))
  }
}

proof fn the_biggest_costs_no_more(month: Month, reordered: Month) {
  require is_permutation(month.clients, reordered.clients)
  claim if lose_biggest(month) is some(loss) and lose_biggest(reordered) is some(other) {
    loss.cost() <= other.cost()
  }

  loss = lose_biggest(month) else return
  there = position_in(reordered.clients, month.clients, loss.at)
  (staying, budget) = (reordered.clients.without(there), month.used_hours())
  prove reordered.used_hours() == budget
    and total_owed(reordered.clients) == total_owed(month.clients)
  a_best_refill_is_best_in_any_order(loss.refilled.clients, loss.emptied.clients, staying, budget)
  other = lose_biggest(reordered) else return
  prove loss.client.owes(loss.client.hours) == other.client.owes(other.client.hours)
  prove total_owed(other.refilled.clients)
    <= total_owed(same_refill(loss.refilled.clients, loss.emptied.clients, staying, budget))
}
