// Divides hours among clients, within limits that depend on why it's being done.
import ./client { Client, differ_only_in_hours, total_owed, work_missed }
import ./sharing { Options, Score, Total, best_share, fits, is_unbeaten, total_of }
import ./units { Hours }

part proofs/division

pub type Freedom = keep_promised | only_add | only_take

pub fn Freedom.least(self, client: Client) -> Hours {
  match self {
    :keep_promised => client.reserved_hours()
    :only_add => client.hours
    :only_take => 0
  }
}

pub fn Freedom.most(self, client: Client) -> Hours {
  match self {
    :keep_promised | :only_add => max(client.hours, client.most_hours())
    :only_take => client.hours
  }
}

fn options_of(client: Client, freedom: Freedom) -> Options {
  claim result.size == freedom.most(client) - freedom.least(client) + 1
  claim every more in 0..result.size {
    is_score_of(result[more], client, freedom.least(client) + more)
  }

  least = freedom.least(client)
  List.filled_by(freedom.most(client) - least + 1, more => score_of(client, least + more))
}

// What would be gained by giving a client `hours`, in place of those that they have.
pub fn score_of(client: Client, hours: Hours) -> Score {
  claim is_score_of(result, client, hours)

  Score {
    promised_work: client.work_short(client.hours) - client.work_short(hours),
    pay: client.pay_for(hours) - client.pay(),
    hours_changed: (hours - client.hours).abs(),
  }
}

// `after` has the same clients, with hours that are within the limits.
pub spec fn Freedom.allows(self, before: [Client], after: [Client], budget: Int) -> Bool {
  differ_only_in_hours(after, before)
    and after.sum(it => it.hours) <= budget
    and every at in 0..before.size { @least(before[at]) <= after[at].hours <= @most(before[at]) }
}

// The clients miss less promised work than the rivals, or as much and pay no less.
pub spec fn do_as_well(clients: [Client], rivals: [Client]) -> Bool {
  (-work_missed(clients), total_owed(clients)) >= (-work_missed(rivals), total_owed(rivals))
}

// Returns the same clients, with the hours that cover the most promised work and then pay the most.
pub fn divide(clients: [Client], budget: Hours, freedom: Freedom) -> List<Client> {
  proved require clients.sum(it => freedom.least(it)) <= budget
  claim freedom.allows(clients, result, budget)
  claim every rivals: List<Client> {
    if freedom.allows(clients, rivals, budget) { do_as_well(result, rivals) }
  }

  spare = budget - clients.sum(it => freedom.least(it))
  options = clients.map(it => options_of(it, freedom))
  share = best_share(options, spare)

  var divided = List<Client>()
  for at, client in clients {
    // The hours so far are each client's least, and their share on top.
    invariant divided.sum(it => it.hours)
      == clients[..at].sum(it => freedom.least(it)) + share[..at].sum()

    divided.push(Client { ..client, hours: freedom.least(client) + share[at] })
  }

  prove is_shared_as(divided, share, clients, freedom)
  prove lists_options(options, clients, freedom)
  prove every rivals: List<Client> {
    if freedom.allows(clients, rivals, budget) { do_as_well(divided, rivals) }
  } by {
    rival_share = share_of(rivals, clients, freedom)
    prove fits(rival_share, options, spare)
    total_is_the_gain(divided, share, clients, freedom, options)
    total_is_the_gain(rivals, rival_share, clients, freedom, options)
  }

  divided
}
