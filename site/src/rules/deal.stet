// The three ways in which a client pays. Here `work` is a number of hours, without any meetings.
import json { Json }
import ./units { Block, Cents, Hours, Price, SomeHours }

// `offered` is the most work that the client has this month. They pay for the whole of any `block`
// that she begins.
pub data Hourly is Json { rate: Price, offered: SomeHours, block: Block = 1 }

// `done` is how many of its hours were worked before this month.
pub data Milestone is Json { name: Text, hours: SomeHours, fee: Price, done: Hours = 0 }
  where done < hours

// A monthly fee that covers `included` hours. The client has up to `extra_offered` more, and an
// `extra_rate` of zero means that those go unpaid. `carried` hours were bought by earlier months'
// fees, and are worked first.
pub data Retainer is Json {
  fee: Price,
  included: SomeHours,
  extra_rate: Price,
  extra_offered: Hours,
  carried: Hours = 0,
  block: Block = 1,
}

// Milestones are worked on in order.
pub type Deal = hourly(Hourly) | milestones(List<Milestone>) | retainer(Retainer)
pub Deal is Json

pub fn Milestone.hours_left(self) -> SomeHours { @hours - @done }

pub fn total_left(milestones: [Milestone]) -> Int { milestones.sum(it => it.hours_left()) }

pub fn total_fees(milestones: [Milestone]) -> Cents { milestones.sum(it => it.fee) }

// Counts the milestones, from the first, whose hours are all covered.
pub fn count_finished(milestones: [Milestone], work: Hours) -> Size {
  claim result <= milestones.size
  claim total_left(milestones[..result]) <= work
  claim result == milestones.size or total_left(milestones[..result + 1]) > work

  var covered = 0
  for at, milestone in milestones {
    if covered + milestone.hours_left() > work { return at }
    covered += milestone.hours_left()
  }

  milestones.size
}

// Counts the finished milestones, as far as the last one that has a fee.
fn count_paid(milestones: [Milestone], work: Hours) -> Size {
  spec finished = count_finished(milestones, work)
  claim result <= finished
    and total_fees(milestones[..result]) == total_fees(milestones[..finished])
  claim result == 0 or milestones[result - 1].fee > 0

  var count = count_finished(milestones, work)
  while count > 0 and milestones[count - 1].fee == 0 { count -= 1 }

  count
}

// The work that this month's fee and earlier ones have paid for.
pub fn Retainer.bought(self) -> Int { @carried + @included }

fn round_up(work: Hours, block: Block) -> Int { work.ceil_div(block) * block }

pub fn Hourly.hours_billed(self, work: Hours) -> Int { round_up(work, @block) }

// Work that the fees have bought isn't rounded, since its last block might reach past them and be
// billed.
pub fn Retainer.extra_billed(self, work: Hours) -> Int {
  if work <= @bought() { 0 } else { round_up(work, @block) - @bought() }
}

pub fn Deal.carried(self) -> Hours {
  if self is :retainer(retainer) { retainer.carried } else { 0 }
}

pub fn Deal.block(self) -> Block {
  match self {
    :hourly(hourly) => hourly.block
    :milestones(_) => 1
    :retainer(retainer) => retainer.block
  }
}

pub fn Deal.pay(self, work: Hours) -> Cents {
  match self {
    :hourly(hourly) => hourly.rate * hourly.hours_billed(work)
    :milestones(milestones) => total_fees(milestones[..count_finished(milestones, work)])
    :retainer(retainer) => retainer.fee + retainer.extra_rate * retainer.extra_billed(work)
  }
}

// The most work that there is to do.
pub fn Deal.offered(self) -> Int {
  match self {
    :hourly(hourly) => hourly.offered
    :milestones(milestones) => total_left(milestones)
    :retainer(retainer) => retainer.bought() + retainer.extra_offered
  }
}

// The part of `work` that some fee or rate pays for. A milestone with no fee counts only once a
// later one has paid.
pub fn Deal.paid_hours(self, work: Hours) -> Int {
  if @pay(work) == 0 { return 0 }
  match self {
    :hourly(_) => work
    :milestones(milestones) => total_left(milestones[..count_paid(milestones, work)])
    :retainer(retainer) => if retainer.extra_rate == 0 {
      min(work, retainer.bought())
    } else {
      work
    }
  }
}

// The end of the block that the last hour of `work` is in. It calls none of the code that it
// checks.
pub spec fn in_whole_blocks(work: Int, block: Block) -> Int {
  claim result % block == 0 and work <= result < work + block

  work + (-work).floor_mod(block)
}

// The extra hours that a monthly fee bills, if it and earlier ones have `bought` some of the work.
pub spec fn billed_past(bought: Int, work: Int, block: Block) -> Int {
  if work > bought { in_whole_blocks(work, block) - bought } else { 0 }
}

// While a milestone is even an hour short, the pay is exactly the fees of those before it.
pub proof fn a_milestone_pays_only_when_covered(
  milestones: List<Milestone>,
  at: Size,
  work: Hours,
) {
  require at < milestones.size
  require milestones[..at].sum(it => it.hours - it.done)
    <= work
    < milestones[..at + 1].sum(it => it.hours - it.done)
  claim Deal.milestones(milestones).pay(work) == milestones[..at].sum(it => it.fee)
}

pub proof fn a_finished_project_pays_in_full(milestones: List<Milestone>, work: Hours) {
  require work >= milestones.sum(it => it.hours - it.done)
  claim Deal.milestones(milestones).pay(work) == milestones.sum(it => it.fee)
}

pub proof fn included_hours_are_never_billed_again(retainer: Retainer, work: Hours) {
  spec pay = Deal.retainer(retainer).pay(work)
  spec bought = retainer.carried + retainer.included
  claim if work <= bought { pay == retainer.fee }
  claim if work > bought {
    pay == retainer.fee + (in_whole_blocks(work, retainer.block) - bought) * retainer.extra_rate
  }
}

// Rounding never lowers the pay, and adds less than one block's price. So blocks of 1 h add
// nothing.
pub proof fn rounding_adds_less_than_a_block(deal: Deal, work: Hours) {
  claim if deal is :hourly(it) {
    0 <= deal.pay(work) - it.rate * work <= it.rate * (it.block - 1)
  }

  claim if deal is :retainer(it) {
    unrounded = it.fee + it.extra_rate * max(work - it.carried - it.included, 0)
    0 <= deal.pay(work) - unrounded <= it.extra_rate * (it.block - 1)
  }
}

// Whatever the deal, she never owes a client money, and never loses any by working more.
pub proof fn more_work_never_pays_less(deal: Deal, less: Hours, more: Hours) {
  require less <= more
  claim 0 <= deal.pay(less) <= deal.pay(more)
}
