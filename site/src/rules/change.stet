// How clients' hours differ between two months, as after a suggestion, a cut or a refill.
import ./client { Client }

pub data Change { before: Client, after: Client }

pub fn Change.hours(self) -> Int { @after.hours - @before.hours }

// It leaves out meetings, and any work that the client was already short of.
pub fn Change.promised_work_taken(self) -> Int {
  claim result == @after.misses(@after.hours) - @before.misses(@before.hours)

  @after.work_short(@after.hours) - @before.work_short(@before.hours)
}

// The clients whose hours change, from the one who gains most to the one who loses most.
pub fn changes_between(before: [Client], after: [Client]) -> List<Change> {
  require before.size == after.size

  List
    .filled_by(before.size, at => Change { before: before[at], after: after[at] })
    .filter(it => it.hours() != 0)
    .sorted_by(it => -it.hours())
}
