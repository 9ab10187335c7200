// The saved months. Each is a whole copy, so later changes to a client don't reach it.
import json { Json, RawJson }
import storage
import ./rules/month { Month }

pub data SavedMonth is Json { key name: Text, month: Month }

// A month that can't be read is kept as it was, since another version of the page may read it.
data Shelf { months: List<SavedMonth> = [], damaged: List<RawJson> = [] }
Shelf is Json { is_saved = true }

data RawShelf is Json { months: List<RawJson> = [], damaged: List<RawJson> = [] }

fn RawShelf.read(self) -> Shelf? { json.try_decode<Shelf>(json.encode(self)) }

// Each month is read by itself, so that one that's damaged hides no other.
fn read_shelf(text: Str) -> Shelf? {
  raw = try json.try_decode<RawShelf>(text)
  var shelf = Shelf {}
  for entry in raw.months + raw.damaged {
    alone = RawShelf { months: [entry] }
    match alone.read() {
      some(sound) => shelf.months.extend(sound.months)
      none => shelf.damaged.push(entry)
    }
  }

  shelf
}

live stored = storage.slot("saved-months", Shelf {}, from_text: read_shelf)

pub live months = @stored.value.months
pub live damaged_count = @stored.value.damaged.size
pub live is_unreadable = @stored.is_unreadable

// If this is true, `months` has changes that the browser didn't keep.
pub live has_failed = @stored.has_failed

pub fn find(name: Str) -> SavedMonth? { @months.first_where(it => it.name == name) }

// The newest comes first. It replaces any that has the same name, and returns that one.
pub fn save(saved: SavedMonth) -> SavedMonth? {
  @stored.change(shelf => {
    replaced = copy shelf.months.first_where(it => it.name == saved.name)
    shelf.months.retain(it => it.name != saved.name)
    shelf.months.insert(0, copy saved)
    replaced
  })
}

pub fn delete(name: Str) {
  @stored.change(shelf => shelf.months.retain(it => it.name != name))
}

// Brings back a month that was deleted or replaced. If its name is taken, both months are kept.
pub fn restore(lost: SavedMonth) {
  var name = copy lost.name
  while find(name) is not none { name += " (restored)" }

  _ = save(SavedMonth { ..lost, name })
}
