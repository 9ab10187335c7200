// The suggested moves.
import locale
import ../plan
import ../rules/suggestions { Suggestion, best_month, single_moves }
import ./amount { Amount }
import ../words { hours, signed_hours }
import ../rules/change

const moves_shown = 3

pub view Moves() {
  live moves = single_moves(plan.month)
  live best = best_month(plan.month)

  <section class="card moves" tabindex="-1">
    <header><h2>"Suggested moves"</h2></header>
    if @best is some(best) {
      <ul>
        for move in @moves[..min(@moves.size, moves_shown)] key headline(move) {
          <Move move={move}/>
        }
      </ul>
      if @moves.first()?.after != best.after { <BestMonth best={best}/> }
    } else {
      <p class="settled">{why_there_are_none()}</p>
    }
  </section>
}

view Move(move: Suggestion) {
  <li class="move tint-{receiver(move).after.color.name}">
    <div>
      <h3><i class="dot"></i>{headline(move)}</h3>
      <p>{explain(move)}</p>
    </div>
    <Gain suggestion={move}/>
    <button
      class="small"
      aria-label="Move hours to {receiver(move).after.name}"
      on.click={plan.accept(move)}
    >
      "Move"
    </button>
  </li>
}

view BestMonth(best: Suggestion) {
  <div class="best">
    <div>
      <h3>"Your best month"</h3>
      <p>
        "Pays "
        <Amount cents={best.after.pay()}/>
        " in {hours(best.after.used_hours())}.{covered_promises_note(best)}"
      </p>
    </div>
    <Gain suggestion={best}/>
    <button class="small" aria-label="Use the best month" on.click={plan.accept(best)}>
      "Use"
    </button>
    <ul class="changes">
      for at, change in change.changes_between(best.before.clients, best.after.clients) key at {
        <li class="tint-{change.after.color.name}">
          <i class="dot"></i>"{change.after.name} {signed_hours(change.hours())}"
        </li>
      }
    </ul>
  </div>
}

view Gain(suggestion: Suggestion) {
  <strong class="gain" class.success={suggestion.gain() > 0}>
    <Amount cents={suggestion.gain()} is_signed/>
  </strong>
}

// A move that helps always gives some client more hours.
fn receiver(move: Suggestion) -> change.Change {
  change.changes_between(move.before.clients, move.after.clients)[0]
}

fn headline(move: Suggestion) -> Text {
  "Give {receiver(move).after.name} {hours(receiver(move).hours())}"
}

fn explain(move: Suggestion) -> Text {
  var sources = List<Text>()
  from_free = move.before.free_hours() - move.after.free_hours()
  if from_free > 0 { sources.push("{hours(from_free)} of free time") }
  for change in change.changes_between(move.before.clients, move.after.clients) {
    if change.hours() < 0 {
      sources.push("{hours(-change.hours())} from {change.after.name}")
    }
  }

  "Takes {locale.list(sources)}.{covered_promises_note(move)}"
}

fn covered_promises_note(suggestion: Suggestion) -> Text {
  covered = suggestion.promised_work_covered()
  if covered > 0 { " Covers {hours(covered)} of work that you promised." } else { "" }
}

fn why_there_are_none() -> Text {
  if plan.month.clients.is_empty() { return "Moves will appear here once you have clients." }
  short = plan.month.promised_hours() - plan.month.capacity
  if short <= 0 {
    return "No move would earn more and still keep your promises."
  }

  "You've promised {hours(short)} more than the month has. Add hours, or agree on a smaller promise."
}
