// Why a shortened month gives up promised hours last.
part of month

spec fn reserved(clients: [Client]) -> Int { clients.sum(it => it.reserved_hours()) }

// One way to cut: keep only promised hours, client by client, until the budget runs out.
spec fn promises_only(clients: [Client], budget: Int) -> List<Client> {
  require budget >= 0
  claim Freedom.only_take.allows(clients, result, budget)
  claim reserved(result) == min(reserved(clients), budget)

  client = clients.last() else return []
  hours: Hours = min(client.reserved_hours(), budget)
  promises_only(clients[..clients.size - 1], budget - hours) + [Client { ..client, hours }]
}

// The best cuts keep as many promised hours as `promises_only` does, which is all of them or else a
// whole month of them.
proof fn the_best_cuts_take_promised_hours_last(before: [Client], after: [Client], budget: Hours) {
  require Freedom.only_take.allows(before, after, budget)
  require every rivals: List<Client> {
    if Freedom.only_take.allows(before, rivals, budget) { do_as_well(after, rivals) }
  }

  claim (every at, client in after { client.reserved_hours() == before[at].reserved_hours() })
    or (after.sum(it => it.hours) == budget
      and every client in after { client.reserved_hours() == client.hours })

  rivals = promises_only(before, budget)

  // That's a way to cut, so the best one leaves her no more hours short.
  prove do_as_well(after, rivals)
  cuts_leave_her_short(before, after)
  cuts_leave_her_short(before, rivals)
  reserved_hours_are_given(after)
}

proof fn cuts_leave_her_short(before: [Client], after: [Client]) {
  require after.size == before.size
  require every at, client in after {
    client == Client { ..before[at], hours: client.hours } and client.hours <= before[at].hours
  }

  spec taken = reserved(before) - reserved(after)
  claim taken >= 0
  claim after.sum(it => it.hours_short()) == before.sum(it => it.hours_short()) + taken
  claim if taken == 0 {
    every at, client in after { client.reserved_hours() == before[at].reserved_hours() }
  }

  if before.is_empty() { return }
  last = before.size - 1
  cuts_leave_her_short(before[..last], after[..last])
}

proof fn reserved_hours_are_given(clients: [Client]) {
  spec given = clients.sum(it => it.hours)
  claim reserved(clients) <= given
  claim if reserved(clients) == given {
    every client in clients { client.reserved_hours() == client.hours }
  }

  if not clients.is_empty() { reserved_hours_are_given(clients[..clients.size - 1]) }
}
