// A number that takes effect as soon as it's entered, with no form around it.
import editing { Draft }
import widgets/toasts

// An entry that isn't a T is taken back, and `rule` says what's allowed. The field edits a draft,
// since Stet would otherwise answer such an entry itself, and only say that it isn't valid.
pub view NumberField<T: Copy + Owned>(
  number: Int,
  narrow: fn(Int) -> T?,
  rule: Str,
  on.enter: T,
  ...input,
) {
  var draft = Draft.of(number)

  task follow {
    restart on number

    @draft.set(number)
  }

  fn enter() {
    if @draft.value() is some(typed) and narrow(typed) is some(entered) {
      on.enter(entered)
    } else {
      toasts.show(rule, kind: :error, duration: 10s)
      @draft.set(number)
    }
  }

  <input inputmode="numeric" value={edit @draft} on.change={enter()} .../>
}
