// Finds the best way to share out some hours. Giving each hour to whoever pays most for it would
// never start a milestone, since its first hours pay nothing. So this works out the best share of
// every possible number of hours, adding one client at a time.

// How good a share is. The fields are compared in order, so promises come before money, and of two
// shares that pay the same, the one that changes less wins.
pub data Score { promised_hours: Int = 0, pay: Int = 0, hours_changed: Int = 0 }

pub fn Score.plus(self, other: Score) -> Score {
  Score {
    promised_hours: @promised_hours + other.promised_hours,
    pay: @pay + other.pay,
    hours_changed: @hours_changed + other.hours_changed,
  }
}

pub fn Score.beats(self, other: Score) -> Bool {
  if @promised_hours != other.promised_hours { return @promised_hours > other.promised_hours }
  if @pay != other.pay { return @pay > other.pay }
  @hours_changed < other.hours_changed
}

// A client's score with no more hours, with one more, and so on up to the most that they can take.
pub type Options = List<Score> where it.size > 0

data Share { hours: List<Size> = [], score: Score = Score {} }

spec fn fits(hours: [Size], clients: [Options], budget: Int) -> Bool {
  hours.size == clients.size
    and hours.sum() <= budget
    and every at in 0..hours.size { hours[at] < clients[at].size }
}

// Returns how many of the `budget` hours each client gets.
pub fn best_share(clients: [Options], budget: Size) -> List<Size> {
  claim fits(result, clients, budget)

  var best = List.filled(budget + 1, Share {})
  for at, options in clients {
    invariant every hours in 0..=budget { fits(best[hours].hours, clients[..at], hours) }

    best = with_client(best, options)
  }

  best[budget].hours
}

// `earlier` has the best share of each number of hours among the clients so far.
fn with_client(earlier: [Share], options: Options) -> List<Share> {
  claim result.size == earlier.size
  claim every budget in 0..result.size {
    any given in 0..min(options.size, budget + 1) {
      result[budget].hours == earlier[budget - given].hours + [given]
    }
  }

  List.filled_by(earlier.size, budget => {
    given = best_option(earlier, options, budget)
    rest = earlier[budget - given]
    Share { hours: rest.hours + [given], score: rest.score.plus(options[given]) }
  })
}

fn best_option(earlier: [Share], options: Options, budget: Size) -> Size {
  claim result <= budget and result < options.size

  var best: Size = 0
  var best_score = earlier[budget].score.plus(options[0])
  for given in 1..min(options.size, budget + 1) {
    score = earlier[budget - given].score.plus(options[given])
    if score.beats(best_score) { (best, best_score) = (given, score) }
  }

  best
}
