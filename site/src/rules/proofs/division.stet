// Why the best share of the spare hours is the best division among the clients.
part of division

spec fn is_score_of(score: Score, client: Client, hours: Int) -> Bool {
  score.promised_work == client.misses(client.hours) - client.misses(hours)
    and score.pay == client.owes(hours) - client.owes(client.hours)
}

spec fn lists_options(options: [Options], clients: [Client], freedom: Freedom) -> Bool {
  options.size == clients.size and every at in 0..clients.size {
    least = freedom.least(clients[at])
    options[at].size == freedom.most(clients[at]) - least + 1
      and every more in 0..options[at].size {
        is_score_of(options[at][more], clients[at], least + more)
      }
  }
}

// Each client has the least that they may, and their share on top.
spec fn is_shared_as(after: [Client], share: [Size], before: [Client], freedom: Freedom) -> Bool {
  differ_only_in_hours(after, before) and share.size == before.size and every at in 0..before.size {
    after[at].hours == freedom.least(before[at]) + share[at]
      and after[at].hours <= freedom.most(before[at])
  }
}

spec fn share_of(after: [Client], before: [Client], freedom: Freedom) -> List<Size> {
  require after.size == before.size
  require every at in 0..before.size { after[at].hours >= freedom.least(before[at]) }
  claim result.size == before.size
  claim every at in 0..before.size { result[at] == after[at].hours - freedom.least(before[at]) }
  claim result.sum() == after.sum(it => it.hours) - before.sum(it => freedom.least(it))

  if before.is_empty() { return [] }
  last = before.size - 1
  more: Size = after[last].hours - freedom.least(before[last])
  share_of(after[..last], before[..last], freedom) + [more]
}

proof fn total_is_the_gain(
  after: [Client],
  share: [Size],
  before: [Client],
  freedom: Freedom,
  options: [Options],
) {
  require lists_options(options, before, freedom) and is_shared_as(after, share, before, freedom)

  spec total = total_of(share, options)
  claim total.promised_work == work_missed(before) - work_missed(after)
  claim total.pay == total_owed(after) - total_owed(before)

  if before.is_empty() { return }
  last = before.size - 1
  total_is_the_gain(after[..last], share[..last], before[..last], freedom, options[..last])
  prove is_score_of(options[last][share[last]], before[last], after[last].hours)
}
