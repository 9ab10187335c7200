// Why no share beats the one that `best_share` finds.
part of sharing

spec fn Score.total(self) -> Total {
  Total { promised_work: @promised_work, pay: @pay, hours_changed: @hours_changed }
}

spec fn Share.is_best(self, clients: [Options], budget: Int) -> Bool {
  fits(@hours, clients, budget)
    and @score.total() == total_of(@hours, clients)
    and is_unbeaten(@score.total(), clients, budget)
}

// The total if the new client is `given` some of the `budget`, and the earlier ones share the rest.
spec fn total_with(earlier: [Share], options: Options, budget: Int, given: Int) -> Total {
  require 0 <= given <= budget < earlier.size and given < options.size

  earlier[budget - given].score.total().plus(options[given])
}

// The share is an earlier one with the new client added, and no other such share is better.
spec fn Share.is_best_step(self, earlier: [Share], options: Options, budget: Int) -> Bool {
  require 0 <= budget < earlier.size

  given = @hours.last() else return false
  given <= budget
    and given < options.size
    and @hours == earlier[budget - given].hours + [given]
    and @score.total() == total_with(earlier, options, budget, given)
    and every other in 0..min(options.size, budget + 1) {
      @score.total().is_as_good_as(total_with(earlier, options, budget, other))
    }
}

// Whatever a rival gives the last client, it shares out the rest no better than `earlier` does.
proof fn stays_best(earlier: [Share], clients: [Options], budget: Int, share: Share) {
  require clients.size > 0 and 0 <= budget < earlier.size

  spec last = clients.size - 1

  require every hours in 0..=budget { earlier[hours].is_best(clients[..last], hours) }
  require share.is_best_step(earlier, clients[last], budget)

  claim share.is_best(clients, budget)

  prove every rival: List<Size> {
    if fits(rival, clients, budget) { share.score.total().is_as_good_as(total_of(rival, clients)) }
  } by {
    rest = budget - rival[last]

    // The rival does no better with the earlier clients.
    prove earlier[rest].score.total().is_as_good_as(total_of(rival[..last], clients[..last]))

    // And the hours that it gives the last one were among those tried.
    prove share.score.total().is_as_good_as(total_with(earlier, clients[last], budget, rival[last]))
  }
}
