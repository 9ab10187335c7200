import ./fixtures { Sketch, all_divisions, hourly, project, sketched_month }

fn hours_of(clients: [Client]) -> List<Int> { clients.map(it => it.hours) }

test "a milestone is started only if it can be finished" {
  clients = [hourly(50, 20), project([(10, 900)])]
  expect hours_of(divide(clients, 12, :keep_promised)) == [2, 10]
  expect hours_of(divide(clients, 9, :keep_promised)) == [9, 0]
}

test "a promise comes before a better rate" {
  clients = [hourly(20, 20, promised: 6), hourly(200, 20, hours: 10)]
  expect hours_of(divide(clients, 10, :keep_promised)) == [6, 4]
}

test "hours stay where they are when moving them gains nothing" {
  clients = [hourly(50, 20, hours: 3), hourly(50, 20, hours: 7)]
  expect hours_of(divide(clients, 10, :keep_promised)) == [3, 7]
}

fn merit(clients: [Client]) -> (Int, Int) {
  (-clients.sum(it => it.hours_short()), clients.sum(it => it.pay()))
}

fn is_allowed(before: [Client], after: [Client], freedom: Freedom) -> Bool {
  for at, client in before {
    hours = after[at].hours
    is_within = match freedom {
      :keep_promised => hours >= client.hours or hours >= client.promised_hours()
      :only_add => hours >= client.hours
      :only_take => hours <= client.hours
    }

    if not is_within { return false }
  }

  true
}

test "trying every division finds none better" (
  sketches: List<Sketch>,
  size: u8,
  freedom: Freedom,
) {
  month = sketched_month(sketches, size)
  budget = if freedom == :only_take { month.capacity / 2 } else { month.capacity }
  allowed =
    all_divisions(month.clients, budget).filter(it => is_allowed(month.clients, it, freedom))
  expect allowed.map(it => merit(it)).max() == merit(divide(month.clients, budget, freedom))
}
