// A month's hours, and how they're divided among the clients.
import json { Json }
import time { YearMonth }
import ./client { Client, differ_only_in_hours, total_owed, work_missed }
import ./division { divide, do_as_well }
import ./payment { Payment }
import ./units { Cents, Hours, SomeHours }

part proofs/month

pub type Month {
  pub period: YearMonth,
  pub readonly capacity: SomeHours,
  pub readonly clients: List<Client> = [],
  // What earlier months earned, and she hasn't yet received.
  pub awaited: List<Payment> = [],
}
  // She's never booked for more hours than the month has.
  claim @clients.sum(it => it.hours) <= @capacity
  // Nor for work that a client doesn't have.
  claim every client in @clients { client.hours <= client.most_hours() }

pub Month is Json

pub fn Month.empty(period: YearMonth, capacity: SomeHours) -> Month { Month { period, capacity } }

// Returns none if the clients' hours don't fit.
pub fn Month.of(period: YearMonth, capacity: SomeHours, clients: [Client]) -> Month? {
  if clients.sum(it => it.hours) > capacity { return none }
  if clients.any(it => it.hours > it.most_hours()) { return none }
  Month { period, capacity, clients }
}

pub fn Month.used_hours(self) -> Hours { @clients.sum(it => it.hours) }

pub fn Month.free_hours(self) -> Hours { @capacity - @used_hours() }

pub fn Month.promised_hours(self) -> Int { @clients.sum(it => it.promised_hours()) }

pub fn Month.work_short(self) -> Int {
  claim result == work_missed(@clients)

  @clients.sum(it => it.work_short(it.hours))
}

pub fn Month.pay(self) -> Cents {
  claim result == total_owed(@clients)

  @clients.sum(it => it.pay())
}

// The most that a client can have without taking hours from another.
pub fn Month.reach(self, at: Size) -> Hours {
  require at < @clients.size

  min(@clients[at].hours + @free_hours(), @clients[at].most_hours())
}

// Gives a client as near to `wanted` hours as there's room for.
pub fn Month.slide(edit self, at: Size, wanted: Int) {
  require at < @clients.size
  claim @clients.size == old @clients.size and @capacity == old @capacity
  claim @awaited == old @awaited
  claim if 0 <= wanted <= old @reach(at) { @clients[at].hours == wanted }
  claim @clients[at] == Client { ..old @clients[at], hours: @clients[at].hours }
  claim every other in 0..@clients.size { other == at or @clients[other] == old @clients[other] }

  // It stops short only if the month is full, or they have no more work.
  claim if @clients[at].hours < wanted {
    @free_hours() == 0 or @clients[at].hours == @clients[at].most_hours()
  }

  @clients[at].hours = wanted.clamp(0, @reach(at))
}

// The same month, with its unpromised hours put where they do most good.
pub fn Month.at_its_best(self) -> Month {
  Month { ..self, clients: divide(@clients, @capacity, :keep_promised) }
}

pub fn Month.remove(edit self, at: Size) {
  require at < @clients.size
  claim @awaited == old @awaited

  _ = @clients.remove(at)
}

// Puts up to `hours` of the free time into the best work there is, and takes none from anyone.
pub fn Month.fill(edit self, hours: Hours) {
  proved require hours <= @free_hours()

  @clients = divide(@clients, @used_hours() + hours, :only_add)
}

// It only takes hours away, and leaves at most `capacity`. It calls none of the code that it
// checks.
spec fn is_cut(after: [Client], before: [Client], capacity: Int) -> Bool {
  differ_only_in_hours(after, before)
    and after.sum(it => it.hours) <= capacity
    and every at in 0..before.size { after[at].hours <= before[at].hours }
}

// No other cut would keep more promises, or as many for more pay.
spec fn is_best_cut(after: [Client], before: [Client], capacity: Int) -> Bool {
  is_cut(after, before, capacity) and every rivals: List<Client> {
    if is_cut(rivals, before, capacity) { do_as_well(after, rivals) }
  }
}

// A client loses promised work only if all the free and unpromised hours together wouldn't get any
// of it done. Either there are none, or the client's meetings would use them up.
spec fn takes_promised_work_last(after: [Client], before: [Client], capacity: Int) -> Bool {
  require after.size == before.size

  every at, client in after {
    if client.misses(client.hours) > client.misses(before[at].hours) {
      capacity - reserved(after) <= max(client.meetings - client.hours, 0)
    }
  }
}

pub spec fn is_cut_to_fit(after: [Client], before: [Client], capacity: Int) -> Bool {
  if before.sum(it => it.hours) <= capacity { return after == before }
  is_best_cut(after, before, capacity) and takes_promised_work_last(after, before, capacity)
}

// If the clients' hours don't fit, those that she can best spare go, and promised work goes last.
pub fn Month.cut_to_fit(period: YearMonth, capacity: SomeHours, clients: [Client]) -> Month {
  proved require every client in clients { client.hours <= client.most_hours() }
  claim result.period == period and result.capacity == capacity
  claim is_cut_to_fit(result.clients, clients, capacity)

  if clients.sum(it => it.hours) <= capacity { return Month { period, capacity, clients } }
  cut = divide(clients, capacity, :only_take)
  prove every at, client in cut {
    if client.misses(client.hours) > client.misses(clients[at].hours) {
      capacity - reserved(cut) <= max(client.meetings - client.hours, 0)
    }
  } by {
    the_best_cuts_take_promised_work_last(clients, cut, capacity, at)
  }

  Month { period, capacity, clients: cut }
}

pub fn Month.resize(edit self, capacity: SomeHours) {
  claim @capacity == capacity and @period == old @period and @awaited == old @awaited
  claim is_cut_to_fit(@clients, old @clients, capacity)

  @clients = Month.cut_to_fit(@period, capacity, @clients).clients
  @capacity = capacity
}

pub fn Month.position_of(self, name: Str) -> Size? { @clients.find_where(it => it.name == name) }

// A new client starts with as much of their promise as the free hours cover.
pub fn Month.add(edit self, client: Client) {
  spec hours = min(min(client.promised_hours(), client.most_hours()), old @free_hours())
  claim @clients == old @clients + [Client { ..client, hours }] and @capacity == old @capacity
  claim @awaited == old @awaited

  @clients.push(Client { ..client, hours: 0 })
  @slide(@clients.size - 1, client.promised_hours())
}

pub data StillCarried { client: Text, hours: Hours }

// Only a monthly fee can carry hours, so a client who has some can't yet pay in another way.
pub fn refusal_of_new_deal(client: Client, is_monthly_fee: Bool) -> StillCarried? {
  if is_monthly_fee or client.deal.carried() == 0 { return none }
  StillCarried { client: client.name, hours: client.deal.carried() }
}

// Changes a client's terms. They keep the same amount of work if there's room, so that an extra
// meeting doesn't undo a finished milestone.
pub fn Month.revise(edit self, at: Size, client: Client) {
  require at < @clients.size
  claim @clients.size == old @clients.size and @capacity == old @capacity
  claim @awaited == old @awaited
  claim if succeeds {
    @clients[at] == Client { ..client, hours: @clients[at].hours }
  }

  claim every other in 0..@clients.size { other == at or @clients[other] == old @clients[other] }
  claim @clients[at].work() == old @clients[at].work()
    or (@clients[at].work() < old @clients[at].work() and @clients[at].hours == @reach(at))

  // No edit bills the hours that a monthly fee still carries, unless it gives a smaller number.
  spec carried = if old @clients[at].deal is :retainer(it) { it.carried } else { 0 }
  spec kept = if client.deal is :retainer(it) { min(it.carried, carried) } else { carried }
  claim @clients[at].owes(@clients[at].meetings + kept) == @clients[at].owes(0)

  // Nothing else is refused, and a refusal changes nothing.
  claim fails == (carried > 0 and client.deal is not :retainer(_))
  claim if fails { identical(self, old self) }

  if refusal_of_new_deal(@clients[at], client.deal is :retainer(_)) is some(refusal) {
    fail refusal
  }

  work = @clients[at].work()
  wanted = if work > 0 { client.meetings + work } else { min(@clients[at].hours, client.meetings) }
  @clients[at] = Client { ..client, hours: 0 }
  @slide(at, wanted)
}
