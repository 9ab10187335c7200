// How much money arrives in each calendar month.
import time { YearMonth }
import ./arrivals { Arrival }
import ./units { Cents }

pub data Intake { key period: YearMonth, amount: Cents }

// A payment that's late counts in the planned month.
fn counted_in(planned: YearMonth, arrival: Arrival) -> YearMonth {
  max(arrival.payment.expected.year_month(), planned)
}

// Runs from the planned month to that of the last payment, including any in which nothing arrives.
pub fn intakes(planned: YearMonth, arrivals: [Arrival]) -> List<Intake> {
  last = arrivals.map(it => counted_in(planned, it)).max() else planned
  planned.through(last).map(period => Intake {
    period,
    amount: arrivals.filter(it => counted_in(planned, it) == period).sum(it => it.payment.amount),
  })
}
