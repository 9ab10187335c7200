import ./fixtures { Sketch, hourly, month_of, project, real_month, retained, sketched_month }
import ./model { Merit, both, hour_by_hour, merit_of, time_promised }
import ./units { SomeHours }

fn outcome(suggestion: Suggestion) -> (List<Int>, Int) {
  (suggestion.after.clients.map(it => it.hours), suggestion.gain())
}

test "a move uses free hours first, and then takes the cheapest" {
  month = month_of(20, [
    hourly(90, 6, hours: 6),
    hourly(40, 6, hours: 6),
    project([(11, 1000)], hours: 6),
  ])
  expect single_moves(month).map(outcome) == [([6, 3, 11], 880_00)]
}

test "a move stops at promised hours, and at those that a monthly fee includes" {
  month = month_of(20, [
    hourly(10, 20, hours: 10, promised: 7),
    retained(500, 10, 0, hours: 10),
    hourly(200, 20),
  ])
  expect single_moves(month).map(outcome) == [([7, 10, 3], 570_00)]
  expect best_month(month).map(outcome) == some(([7, 10, 3], 570_00))
}

test "a move stops at the hours that an earlier month's fee bought" {
  month = month_of(17, [retained(500, 10, 0, hours: 17, carried: 5), hourly(200, 20)])
  expect single_moves(month).map(outcome) == [([15, 2], 400_00)]
  expect best_month(month).map(outcome) == some(([15, 2], 400_00))
}

test "a broken promise is mended first, even at a loss" {
  month = month_of(10, [hourly(10, 20, promised: 4), hourly(50, 20, hours: 10), hourly(60, 20)])
  expect single_moves(month).map(outcome) == [([4, 6, 0], -160_00), ([0, 0, 10], 100_00)]
}

test "when promises don't all fit, none is broken to keep another" {
  month =
    month_of(10, [hourly(10, 20, hours: 8, promised: 8), hourly(99, 20, hours: 2, promised: 8)])
  expect single_moves(month).is_empty() and best_month(month) is none
}

test "the best month can take from several clients where no single move helps" {
  month = month_of(10, [hourly(50, 5, hours: 5), hourly(50, 5, hours: 5), project([(10, 900)])])
  expect single_moves(month).is_empty()
  expect best_month(month).map(outcome) == some(([0, 0, 10], 400_00))
}

test "nothing is left to suggest after the best month" (sketches: List<Sketch>, size: u8) {
  best = sketched_month(sketches, size).at_its_best()
  expect single_moves(best).is_empty() and best_month(best) is none
}

test "of two equally good donors, the one with a milestone under way keeps their hours" {
  month =
    month_of(15, [project([(20, 100)], hours: 3), retained(500, 9, 0, hours: 12), hourly(90, 3)])
  expect single_moves(month).map(outcome) == [([3, 9, 3], 270_00)]
}

data Candidate { hours: List<Int>, merit: Merit, spares_milestones: Bool }

// Every way to give one client more, from the free hours and then from one other's unpromised ones.
fn all_moves_to(month: Month, to: Size) -> List<Candidate> {
  receiver = month.clients[to]
  free = month.capacity - month.clients.sum(it => it.hours)
  var found = List<Candidate>()
  for from, donor in month.clients {
    for given in 1..=hour_by_hour(receiver).size - receiver.hours {
      taken = max(given - free, 0)
      if taken > 0 and (from == to or donor.hours - taken < time_promised(donor)) { break }
      var hours = month.clients.map(it => Int(it.hours))
      hours[to] += given
      hours[from] -= taken
      merit = both(merit_of(receiver, hours[to]), merit_of(donor, donor.hours - taken))
      found.push(Candidate { hours, merit, spares_milestones: donor.deal is not :milestones(_) })
    }
  }

  found
}

// Each move's hours, the promised work that it covers and its gain.
fn moves_offered(month: Month) -> List<(List<Int>, Int, Int)> {
  single_moves(month).map(it => (outcome(it).0, it.promised_work_covered(), it.gain()))
}

fn moves_worth_offering(month: Month) -> List<(List<Int>, Int, Int)> {
  var found = List<(List<Int>, Int, Int)>()
  for to in 0..month.clients.size {
    best = all_moves_to(month, to).max_by(it => (it.merit, it.spares_milestones)) else continue
    if best.merit > (0, 0, 0) { found.push((best.hours, best.merit.0, best.merit.1)) }
  }

  found.sorted_by(it => (-it.1, -it.2))
}

test "a real month is offered the best of all the moves to each client" (seed: u64) {
  month = real_month(seed)
  expect moves_offered(month) == moves_worth_offering(month)
}

test "so is a month with few clients, or none" (sketches: List<Sketch>, size: u8) {
  month = sketched_month(sketches, size)
  expect moves_offered(month) == moves_worth_offering(month)
}

// The proofs say nothing of a call that panics, and these clients may have any terms at all.
test "a month of odd clients is settled by its best month" (
  clients: [Client; 3],
  capacity: SomeHours,
) {
  var month = month_of(capacity, [])
  for at, client in clients {
    month.add(client)
    month.slide(at, client.hours)
  }

  best = best_month(month)
  expect single_moves(month).is_empty() or best is not none
  expect single_moves(best?.after else month).is_empty()
}
