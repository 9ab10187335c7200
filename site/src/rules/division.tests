import ./fixtures { Sketch, all_divisions, hourly, project, real_month, sketched_month }
import ./model { Merit, both, hour_by_hour, merit_of, time_promised, total_merit }

fn hours_of(clients: [Client]) -> List<Int> { clients.map(it => it.hours) }

test "a milestone is started only if it can be finished" {
  clients = [hourly(50, 20), project([(10, 900)])]
  expect hours_of(divide(clients, 12, :keep_promised)) == [2, 10]
  expect hours_of(divide(clients, 9, :keep_promised)) == [9, 0]
}

test "a promise comes before a better rate" {
  clients = [hourly(20, 20, promised: 6), hourly(200, 20, hours: 10)]
  expect hours_of(divide(clients, 10, :keep_promised)) == [6, 4]
}

test "hours stay where they are when moving them gains nothing" {
  clients = [hourly(50, 20, hours: 3), hourly(50, 20, hours: 7)]
  expect hours_of(divide(clients, 10, :keep_promised)) == [3, 7]
}

fn merit(clients: [Client]) -> (Int, Int) {
  (-clients.sum(it => it.work_short(it.hours)), clients.sum(it => it.pay()))
}

fn is_allowed(before: [Client], after: [Client], freedom: Freedom) -> Bool {
  for at, client in before {
    hours = after[at].hours
    is_within = match freedom {
      :keep_promised => hours >= client.hours or hours >= client.promised_hours()
      :only_add => hours >= client.hours
      :only_take => hours <= client.hours
    }

    if not is_within { return false }
  }

  true
}

test "trying every division finds none better" (
  sketches: List<Sketch>,
  size: u8,
  freedom: Freedom,
) {
  month = sketched_month(sketches, size)
  budget = if freedom == :only_take { month.capacity / 2 } else { month.capacity }
  allowed =
    all_divisions(month.clients, budget).filter(it => is_allowed(month.clients, it, freedom))
  expect allowed.map(it => merit(it)).max() == merit(divide(month.clients, budget, freedom))
}

// Each number of hours that a client may end up with, and its merit.
fn choices(client: Client, freedom: Freedom) -> List<(Int, Merit)> {
  all = List.filled_by(
    hour_by_hour(client).size + 1,
    hours => (Int(hours), merit_of(client, hours)),
  )
  match freedom {
    :keep_promised => all[min(client.hours, time_promised(client))..]
    :only_add => all[client.hours..]
    :only_take => all[..client.hours + 1]
  }
}

// Tries every division among three clients, and keeps the best merit for each total of hours.
fn best_by_total(three: [Client], freedom: Freedom) -> Map<Int, Merit> {
  [first, second, third] =
    three.map(it => choices(it, freedom)) else panic("it takes three clients")
  var best = Map<Int, Merit>()
  for a in first {
    for b in second {
      for c in third {
        together = both(both(a.1, b.1), c.1)
        edit kept = best.get_or_insert(a.0 + b.0 + c.0, together)
        if together > kept { kept = together }
      }
    }
  }

  best
}

// Six clients have billions of divisions, so each half is tried by itself, and then they're paired.
test "no division of a real month is better, or as good and moves fewer hours" (
  seed: u64,
  freedom: Freedom,
) {
  month = real_month(seed)
  budget = if freedom == :only_take { month.used_hours() * 2 / 3 } else { month.capacity }
  later_half = best_by_total(month.clients[3..], freedom)
  var merits = List<Merit>()
  for hours, earlier in best_by_total(month.clients[..3], freedom) {
    for more, later in later_half {
      if hours + more <= budget { merits.push(both(earlier, later)) }
    }
  }

  expect total_merit(month.clients, hours_of(divide(month.clients, budget, freedom)))
    == merits.max()
}

test "the longest month is divided at the highest prices" {
  clients = List.filled_by(6, at => hourly(9_999_995 + at, 744, promised: 1))
  expect hours_of(divide(clients, 744, :keep_promised)) == [1, 1, 1, 1, 1, 739]
}
