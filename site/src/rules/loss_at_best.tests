import ./client { Client }
import ./fixtures { Sketch, all_divisions, hourly, month_of, project, sketched_month }
import ./model { time_promised, total_merit }

fn costs(month: Month) -> List<Cents> { losses_at_best(month).map(it => it.cost()) }

test "both best months may use the hours that were free" {
  expect costs(month_of(20, [hourly(100, 10, hours: 10), project([(15, 900)])])) == [500_00, 400_00]
}

test "an only client costs all that they could pay, and an empty month has no costs" {
  expect costs(month_of(10, [hourly(50, 9, hours: 5)])) == [450_00]
  expect costs(month_of(10, [])).is_empty()
}

test "a best month keeps a promise even if that pays less than the plan" {
  month = month_of(10, [hourly(10, 20, promised: 4), hourly(50, 20, hours: 10)])

  // The plan pays $500, and the best month $340.
  expect costs(month) == [-160_00, 240_00]
}

// Tries every division that leaves promised hours alone.
fn best_pay(clients: [Client], capacity: Int) -> Cents {
  var merits = List<(Int, Int, Int)>()
  for division in all_divisions(clients, capacity) {
    var is_kept = true
    for at, client in clients {
      if division[at].hours < min(client.hours, time_promised(client)) { is_kept = false }
    }

    if is_kept {
      merits.push(total_merit(clients, division.map(it => Int(it.hours))))
    }
  }

  (_, gain, _) = merits.max() else panic("the month as it stands is one of them")
  clients.sum(it => it.pay()) + gain
}

test "trying every division gives the same costs" (sketches: List<Sketch>, size: u8) {
  month = sketched_month(sketches, size)
  with_all = best_pay(month.clients, month.capacity)
  for at, cost in costs(month) {
    expect cost
      == with_all - best_pay(month.clients[..at] + month.clients[at + 1..], month.capacity)
  }
}
