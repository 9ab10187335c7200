// One client, and what the hours that she gives them earn.
import json { Json }
import ./deal { Deal, Milestone, billed_past, count_finished, in_whole_blocks, total_left }
import ./units { Block, Cents, Days, Hours, Price, hours_in_longest_month }

pub type Color = blue | orange | violet | green | rose | gold | teal | red | olive | slate

pub Color is Json

pub data Client is Json {
  name: Text,
  color: Color = :blue,
  deal: Deal,
  // The unpaid meetings of any month in which she works for them.
  meetings: Hours = 0,
  // The work that she has promised, without the meetings or a monthly fee's carried hours.
  promised: Hours = 0,
  // An invoice is due after `terms` days, and they pay it `days_late` after that.
  terms: Days = 0,
  days_late: Days = 0,
  // All the time that she gives them. The meetings come out of it first, and the rest is work.
  hours: Hours = 0,
}

pub fn Client.work_in(self, hours: Hours) -> Hours { max(hours - @meetings, 0) }

pub fn Client.work(self) -> Hours { @work_in(@hours) }

// What the brief says that they owe for `hours` of her time. It calls none of the code that it
// checks.
pub spec fn Client.owes(self, hours: Int) -> Int {
  work = hours - @meetings
  match @deal {
    :hourly(hourly) => hourly.rate * in_whole_blocks(max(work, 0), hourly.block)
    :milestones(all) => range_list(0, all.size).sum(at => fee_if_covered(all, at, work))
    :retainer(it) => it.fee + it.extra_rate * billed_past(it.carried + it.included, work, it.block)
  }
}

pub spec fn total_owed(clients: [Client]) -> Int { clients.sum(it => it.owes(it.hours)) }

// They're the same clients, in the same order and on the same terms.
pub spec fn differ_only_in_hours(after: [Client], before: [Client]) -> Bool {
  after.size == before.size
    and every at in 0..before.size { after[at] == Client { ..before[at], hours: after[at].hours } }
}

// A milestone is covered once the work is enough for it and for all those before it.
pub spec fn fee_if_covered(milestones: [Milestone], at: Int, work: Int) -> Int {
  require 0 <= at < milestones.size

  if milestones[..at + 1].sum(it => it.hours - it.done) <= work { milestones[at].fee } else { 0 }
}

pub fn Client.pay_for(self, hours: Hours) -> Cents {
  claim result == @owes(hours)

  proof if @deal is :milestones(all) {
    finished = count_finished(all, @work_in(hours))
    prove every at in 0..all.size {
      fee_if_covered(all, at, hours - @meetings) == if at < finished { all[at].fee } else { 0 }
    }

    prove every count in 0..=all.size {
      range_list(0, count).sum(at => fee_if_covered(all, at, hours - @meetings))
        == all[..min(count, finished)].sum(it => it.fee)
    }
  }

  @deal.pay(@work_in(hours))
}

pub fn Client.pay(self) -> Cents {
  claim result == @owes(@hours)

  @pay_for(@hours)
}

// Meetings earn nothing by themselves, and the same work pays the same however many come with it.
// So they count toward neither a milestone nor a fee's included hours.
pub proof fn meetings_are_unpaid(client: Client) {
  spec monthly_fee = if client.deal is :retainer(retainer) { retainer.fee } else { 0 }
  claim if client.hours <= client.meetings { client.pay() == monthly_fee }
  claim if client.hours >= client.meetings {
    client.pay() == Client { ..client, meetings: 0, hours: client.hours - client.meetings }.pay()
  }
}

pub proof fn more_time_never_pays_less(client: Client, less: Hours, more: Hours) {
  require less <= more
  claim 0 <= client.pay_for(less) <= client.pay_for(more)
}

pub fn Client.meeting_hours(self) -> Hours { min(@hours, @meetings) }

pub fn Client.paid_hours(self) -> Int { @deal.paid_hours(@work()) }

// Work that earns nothing, such as that on an unfinished milestone.
pub fn Client.unpaid_work(self) -> Int { @work() - @paid_hours() }

// Each hour is a meeting, paid work or unpaid work, and dropping the unpaid work costs her nothing.
pub proof fn every_hour_is_accounted_for(client: Client) {
  claim client.paid_hours() >= 0 and client.unpaid_work() >= 0
  claim client.meeting_hours() + client.paid_hours() + client.unpaid_work() == client.hours
  claim client.pay_for(client.hours - client.unpaid_work()) == client.pay()
}

// She can't do without the last block of paid hours for the same pay, unless a monthly fee has
// bought them.
pub proof fn paid_hours_earn_something(client: Client) {
  spec paid = client.paid_hours()
  spec before_last_block = in_whole_blocks(paid, client.deal.block()) - client.deal.block()
  spec are_included =
    client.deal is :retainer(retainer) and paid <= retainer.carried + retainer.included
  claim if paid > 0 { client.owes(client.hours) > 0 }
  claim if paid > 0 and not are_included {
    client.owes(client.meetings + before_last_block) < client.owes(client.hours)
  }

  if paid == 0 or are_included { return }
  match client.deal {
    :hourly(it) => prove in_whole_blocks(before_last_block, it.block) == before_last_block
    :milestones(_) => prove client.pay_for(client.meetings + paid - 1) < client.pay()
    :retainer(it) => prove in_whole_blocks(before_last_block, it.block) == before_last_block
  }
}

// The time that it would take to do all the work that they have.
pub fn Client.most_hours(self) -> Hours { min(@meetings + @deal.offered(), hours_in_longest_month) }

// A monthly fee has bought the hours that it includes, so those are promised too. Any that are
// carried over come on top.
fn Client.promised_work(self) -> Int {
  :retainer(retainer) = @deal else return @promised
  retainer.carried + max(@promised, retainer.included)
}

// The time that it takes to keep her word.
pub fn Client.promised_hours(self) -> Int {
  spec carried = if @deal is :retainer(retainer) { retainer.carried } else { 0 }
  claim if @promised > 0 { result >= @meetings + carried + @promised }
  claim if @deal is :retainer(retainer) { result >= @meetings + carried + retainer.included }

  // Nor does it hold back any more than that.
  claim result == 0
    or (@promised > 0 and result == @meetings + carried + @promised)
    or (@deal is :retainer(retainer) and result == @meetings + carried + retainer.included)

  if @promised_work() == 0 { 0 } else { @meetings + @promised_work() }
}

// The part of their hours that's promised, and so can't be taken.
pub fn Client.reserved_hours(self) -> Hours { min(@hours, @promised_hours()) }

// The promised work that they'd go without, if they had `hours` of her time. Meetings deliver none
// of it. It calls none of the code that it checks.
pub spec fn Client.misses(self, hours: Int) -> Int {
  (carried, included) = if @deal is :retainer(it) { (it.carried, it.included) } else { (0, 0) }
  max(carried + max(@promised, included) - max(hours - @meetings, 0), 0)
}

pub spec fn work_missed(clients: [Client]) -> Int { clients.sum(it => it.misses(it.hours)) }

pub fn Client.work_short(self, hours: Hours) -> Int {
  claim result == @misses(hours)

  max(@promised_work() - @work_in(hours), 0)
}

// What one more hour with a client would go to.
pub type NextHour =
  | no_more_work
  | meeting
  | billed(Cents)
  | bills_block(hours: Int, rate: Price)
  | in_billed_block
  | included_in_fee
  | finishes(Milestone)
  | toward(milestone: Milestone, hours_left: Int)

pub fn NextHour.earns(self) -> Cents {
  match self {
    :billed(rate) => rate
    :bills_block(hours, rate) => hours * rate
    :finishes(milestone) => milestone.fee
    :no_more_work | :meeting | :in_billed_block | :included_in_fee | :toward(_, _) => 0
  }
}

pub fn Client.next_hour(self) -> NextHour {
  claim (result is :no_more_work) == (@hours >= @most_hours())
  claim if @hours < @most_hours() { result.earns() == @pay_for(@hours + 1) - @pay() }

  if @hours >= @most_hours() { return :no_more_work }
  if @hours < @meetings { return :meeting }
  match @deal {
    :hourly(it) =>
      next_billed(it.hours_billed(@work() + 1) - it.hours_billed(@work()), it.rate, it.block)
    :retainer(retainer) if @work() < retainer.bought() => :included_in_fee
    :retainer(it) =>
      next_billed(it.extra_billed(@work() + 1) - it.extra_billed(@work()), it.extra_rate, it.block)
    :milestones(milestones) => {
      at = count_finished(milestones, @work())
      hours_left = total_left(milestones[..at + 1]) - @work()
      if hours_left == 1 { :finishes(milestones[at]) } else { :toward(milestones[at], hours_left) }
    }
  }
}

// The next hour would put `added` more hours on the invoice.
fn next_billed(added: Int, rate: Price, block: Block) -> NextHour {
  if block == 1 or rate == 0 { return :billed(rate) }
  if added == 0 { :in_billed_block } else { :bills_block(added, rate) }
}
