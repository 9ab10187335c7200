// What losing a client costs if she makes the best of the month, both with them and without them.
import ./client { total_owed }
import ./month { Month }
import ./suggestions { best_month, is_best_month_for }
import ./units { Cents }

pub data LossAtBest { with_them: Month, without_them: Month }

// It's negative if she'd earn more without them.
pub fn LossAtBest.cost(self) -> Cents {
  claim result == total_owed(@with_them.clients) - total_owed(@without_them.clients)

  @with_them.pay() - @without_them.pay()
}

fn best_of(month: Month) -> Month {
  claim is_best_month_for(result, month.clients, month.capacity)

  best_month(month)?.after else month
}

// There's one for each client, in order.
pub fn losses_at_best(month: Month) -> List<LossAtBest> {
  claim result.size == month.clients.size
  claim every at, loss in result {
    is_best_month_for(loss.with_them, month.clients, month.capacity)
      and is_best_month_for(loss.without_them, month.clients.without(at), month.capacity)
  }

  with_them = best_of(month)
  List.filled_by(month.clients.size, at => {
    var emptied = copy month
    emptied.remove(at)
    LossAtBest { with_them, without_them: best_of(emptied) }
  })
}
