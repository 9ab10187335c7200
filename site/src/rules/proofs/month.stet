// Why a shortened month gives up promised work last.
part of month

spec fn reserved(clients: [Client]) -> Int { clients.sum(it => it.reserved_hours()) }

// Dropping every unpromised hour leaves as much of the promised work done.
spec fn promises_only(clients: [Client]) -> List<Client> {
  claim result.size == clients.size
  claim every at, client in clients {
    result[at] == Client { ..client, hours: client.reserved_hours() }
  }

  claim result.sum(it => it.hours) == reserved(clients)
  claim work_missed(result) == work_missed(clients)

  client = clients.last() else return []
  promises_only(clients[..clients.size - 1]) + [Client { ..client, hours: client.reserved_hours() }]
}

spec fn with_hours(clients: List<Client>, at: Size, hours: Hours) -> List<Client> {
  require at < clients.size

  var changed = clients
  changed[at].hours = hours
  changed
}

// If the spare hours could get more of a client's promised work done, then giving them those would
// be a better way to cut.
proof fn the_best_cuts_take_promised_work_last(
  before: [Client],
  after: [Client],
  budget: Hours,
  at: Size,
) {
  require is_best_cut(after, before, budget) and at < after.size

  spec client = after[at]
  spec has_lost_work = client.misses(client.hours) > client.misses(before[at].hours)
  spec has_room = budget - reserved(after) > max(client.meetings - client.hours, 0)
  claim not (has_lost_work and has_room)

  if has_lost_work and has_room {
    rivals = with_hours(promises_only(after), at, max(client.hours, client.meetings) + 1)
    prove work_missed(rivals) == work_missed(after) - 1
    prove is_cut(rivals, before, budget)
    prove do_as_well(after, rivals)
  }
}
