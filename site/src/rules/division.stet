// Divides hours among clients, within limits that depend on why it's being done.
import ./client { Client }
import ./sharing { Options, Score, best_share }
import ./units { Hours }

pub type Freedom = keep_promised | only_add | only_take

pub fn Freedom.least(self, client: Client) -> Hours {
  match self {
    :keep_promised => client.reserved_hours()
    :only_add => client.hours
    :only_take => 0
  }
}

pub fn Freedom.most(self, client: Client) -> Hours {
  match self {
    :keep_promised | :only_add => max(client.hours, client.most_hours())
    :only_take => client.hours
  }
}

fn options_of(client: Client, freedom: Freedom) -> Options {
  claim result.size == freedom.most(client) - freedom.least(client) + 1

  least = freedom.least(client)
  List.filled_by(freedom.most(client) - least + 1, more => score_of(client, least + more))
}

// What would be gained by giving a client `hours`, in place of those that they have.
pub fn score_of(client: Client, hours: Hours) -> Score {
  Score {
    promised_hours: min(hours, client.promised_hours()) - client.reserved_hours(),
    pay: client.pay_for(hours) - client.pay(),
    hours_changed: (hours - client.hours).abs(),
  }
}

// Returns the same clients, with the hours that cover the most promises and then pay the most.
pub fn divide(clients: [Client], budget: Hours, freedom: Freedom) -> List<Client> {
  proved require clients.sum(it => freedom.least(it)) <= budget
  claim result.size == clients.size
  claim result.sum(it => it.hours) <= budget
  claim every at in 0..clients.size {
    result[at] == Client { ..clients[at], hours: result[at].hours }
      and freedom.least(clients[at]) <= result[at].hours <= freedom.most(clients[at])
  }

  spare = budget - clients.sum(it => freedom.least(it))
  share = best_share(clients.map(it => options_of(it, freedom)), spare)

  var divided = List<Client>()
  for at, client in clients {
    invariant divided.sum(it => it.hours)
      == clients[..at].sum(it => freedom.least(it)) + share[..at].sum()

    divided.push(Client { ..client, hours: freedom.least(client) + share[at] })
  }

  divided
}
