// Finds the best way to share out some hours. Giving each hour to whoever pays most for it would
// never start a milestone, since its first hours pay nothing. So this works out the best share of
// every possible number of hours, adding one client at a time.
part proofs/sharing

// How good a share is. The fields are compared in order, so promises come before money, and of two
// shares that pay the same, the one that changes less wins.
pub data Score { promised_work: Int = 0, pay: Int = 0, hours_changed: Int = 0 }

pub fn Score.plus(self, other: Score) -> Score {
  Score {
    promised_work: @promised_work + other.promised_work,
    pay: @pay + other.pay,
    hours_changed: @hours_changed + other.hours_changed,
  }
}

pub fn Score.beats(self, other: Score) -> Bool {
  if @promised_work != other.promised_work { return @promised_work > other.promised_work }
  if @pay != other.pay { return @pay > other.pay }
  @hours_changed < other.hours_changed
}

// A client's score with no more hours, with one more, and so on up to the most that they can take.
pub type Options = List<Score> where it.size > 0

data Share { hours: List<Size> = [], score: Score = Score {} }

pub spec fn fits(hours: [Size], clients: [Options], budget: Int) -> Bool {
  hours.size == clients.size
    and hours.sum() <= budget
    and every at in 0..hours.size { hours[at] < clients[at].size }
}

// A sum of scores, whose numbers have no limit.
pub spec data Total { promised_work: Int, pay: Int, hours_changed: Int }

pub spec fn Total.plus(self, score: Score) -> Total {
  Total {
    promised_work: @promised_work + score.promised_work,
    pay: @pay + score.pay,
    hours_changed: @hours_changed + score.hours_changed,
  }
}

pub spec fn Total.is_as_good_as(self, other: Total) -> Bool {
  (@promised_work, @pay, -@hours_changed) >= (other.promised_work, other.pay, -other.hours_changed)
}

// Adds up the score of the option that each client gets.
pub spec fn total_of(hours: [Size], clients: [Options]) -> Total {
  require hours.size == clients.size and every at in 0..hours.size { hours[at] < clients[at].size }

  if hours.is_empty() { return Total { promised_work: 0, pay: 0, hours_changed: 0 } }
  last = hours.size - 1
  total_of(hours[..last], clients[..last]).plus(clients[last][hours[last]])
}

// No way of sharing out `budget` hours has a better total.
pub spec fn is_unbeaten(total: Total, clients: [Options], budget: Int) -> Bool {
  every rival: List<Size> {
    if fits(rival, clients, budget) { total.is_as_good_as(total_of(rival, clients)) }
  }
}

// Returns how many of the `budget` hours each client gets.
pub fn best_share(clients: [Options], budget: Size) -> List<Size> {
  claim fits(result, clients, budget)
  claim is_unbeaten(total_of(result, clients), clients, budget)

  var best = List.filled(budget + 1, Share {})
  for at, options in clients {
    invariant every hours in 0..=budget { best[hours].is_best(clients[..at], hours) }

    spec earlier = best
    best = with_client(best, options)
    prove every hours in 0..=budget { best[hours].is_best(clients[..at + 1], hours) } by {
      stays_best(earlier, clients[..at + 1], hours, best[hours])
    }
  }

  best[budget].hours
}

// `earlier` has the best share of each number of hours among the clients so far.
fn with_client(earlier: [Share], options: Options) -> List<Share> {
  claim result.size == earlier.size
  claim every budget in 0..result.size { result[budget].is_best_step(earlier, options, budget) }

  List.filled_by(earlier.size, budget => {
    given = best_option(earlier, options, budget)
    rest = earlier[budget - given]
    Share { hours: rest.hours + [given], score: rest.score.plus(options[given]) }
  })
}

fn best_option(earlier: [Share], options: Options, budget: Size) -> Size {
  claim result <= budget and result < options.size
  claim every given in 0..min(options.size, budget + 1) {
    total_with(earlier, options, budget, result)
      .is_as_good_as(total_with(earlier, options, budget, given))
  }

  var best: Size = 0
  var best_score = earlier[budget].score.plus(options[0])
  for given in 1..min(options.size, budget + 1) {
    invariant best < given and best_score.total() == total_with(earlier, options, budget, best)

    score = earlier[budget - given].score.plus(options[given])
    if score.beats(best_score) { (best, best_score) = (given, score) }
  }

  best
}
