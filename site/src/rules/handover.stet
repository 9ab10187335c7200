// Finishes a month, and opens the next with the work and the money that carry over.
import time { YearMonth }
import ./arrivals { Arrival, all_arrivals, earned_or_awaited }
import ./carry { carry_over, follows, has_finished, time_next_month }
import ./client { Client }
import ./month { Month, is_cut_to_fit }
import ./payment { Payment }
import ./suggestions
import ./units { Period, hours_in_longest_month }
import ./change

pub type Refusal = undatable | too_much_work(List<Client>)

// A payment, and whether she has ticked it.
pub data Tick { arrival: Arrival, is_received: Bool }

// A month that's ready to be finished. All that other files can change is the ticks.
pub type Handover {
  pub readonly finished: Month,
  // The clients who stay, each at their promised time.
  pub readonly staying: List<Client>,
  // The next month, without its awaited payments.
  pub readonly opening: Month,
  pub readonly ticks: List<Tick>,
}
  // The payments come to every cent that was earned or awaited.
  claim @ticks.sum(it => it.arrival.payment.amount) == earned_or_awaited(@finished)

spec fn can_be_finished(month: Month) -> Bool {
  (month.period.year, month.period.month) < (9997, 12)
    and every client in month.clients { time_next_month(client) <= 744 }
}

// `staying` has just the clients who have work left, in order, and each is at their promised time.
spec fn are_carried_over(staying: [Client], clients: [Client]) -> Bool {
  unfinished = clients.filter(it => not has_finished(it))
  staying.size == unfinished.size and every at, next in staying {
    follows(next, unfinished[at]) and next.hours == min(next.promised_hours(), next.most_hours())
  }
}

fn carry_all_over(clients: [Client]) -> List<Client> {
  claim are_carried_over(result, clients)

  var staying = List<Client>()
  for client in clients {
    if carry_over(client) is some(next) { staying.push(next) }
  }

  staying
}

pub fn Handover.of(month: Month) -> Handover {
  claim succeeds == can_be_finished(month)
  claim if succeeds {
    result.finished == month and are_carried_over(result.staying, month.clients)
  }

  // The next month is as long, and takes hours from those who stay only if they don't fit.
  claim if succeeds {
    month.period.months_until(result.opening.period) == 1
      and result.opening.capacity == month.capacity
      and is_cut_to_fit(result.opening.clients, result.staying, month.capacity)
  }

  claim if succeeds { result.ticks.map(it => it.arrival) == all_arrivals(month) }
  claim if succeeds {
    every tick in result.ticks {
      tick.is_received
        == (month.period.first_day() <= tick.arrival.payment.expected <= month.period.last_day())
    }
  }

  // Money that she's shown as late is never taken as received, unless she says so.
  claim if succeeds {
    every tick in result.ticks {
      not (tick.is_received and tick.arrival.payment.is_late_in(month.period))
    }
  }

  next = datable_month_after(month.period) else fail Refusal.undatable
  overloaded = month.clients.filter(it => time_next_month(it) > hours_in_longest_month)
  if not overloaded.is_empty() { fail Refusal.too_much_work(overloaded) }

  staying = carry_all_over(month.clients)
  ticks = all_arrivals(month).map(arrival => Tick {
    arrival,
    is_received: arrival.payment.expected.year_month() == month.period,
  })

  Handover {
    finished: month,
    staying,
    opening: Month.cut_to_fit(next, month.capacity, staying),
    ticks,
  }
}

fn datable_month_after(period: YearMonth) -> Period? { Period.of(try period.plus_months(1)) }

pub fn Handover.leaving(self) -> List<Client> {
  @finished.clients.filter(it => carry_over(it) is none)
}

// The promised time that doesn't fit in the next month.
pub fn Handover.cuts(self) -> List<change.Change> {
  change.changes_between(@staying, @opening.clients)
}

pub fn Handover.tick(edit self, at: Size, is_received: Bool) {
  require at < @ticks.size
  claim identical(self, Handover { ..old self, ticks: @ticks }) and @ticks.size == old @ticks.size
  claim every other, tick in old @ticks {
    @ticks[other] == if other == at { Tick { ..tick, is_received } } else { tick }
  }

  @ticks[at].is_received = is_received
}

pub fn Handover.received(self) -> List<Payment> {
  @ticks.filter(it => it.is_received).map(it => it.arrival.payment)
}

pub fn Handover.next_month(self) -> Month {
  claim result.period == @opening.period
    and result.capacity == @opening.capacity
    and result.clients == @opening.clients

  // Every cent that was earned or awaited is either received or still awaited, once.
  claim @received().sum(it => it.amount) + result.awaited.sum(it => it.amount)
    == earned_or_awaited(@finished)

  // What's still awaited is exactly the unticked payments.
  claim every payment: Payment {
    result.awaited.count(it => it == payment)
      == @ticks.count(it => not it.is_received and it.arrival.payment == payment)
  }

  var next = copy @opening
  next.awaited = @ticks.filter(it => not it.is_received).map(it => it.arrival.payment)
  next
}
