// The saved months. Each is a whole copy, so later changes to a client don't reach it.
import json { Json }
import storage
import ./rules/month { Month }

pub data SavedMonth is Json { key name: Text, month: Month }

data Shelf is Json { months: List<SavedMonth> = [] }

live stored = storage.slot("saved-months", Shelf {})

pub live months = @stored.value.months
pub live is_unreadable = @stored.is_unreadable

// If this is true, `months` has changes that the browser didn't keep.
pub live has_failed = @stored.has_failed

pub fn find(name: Str) -> SavedMonth? { @months.first_where(it => it.name == name) }

// The newest comes first, and replaces any that has the same name.
pub fn save(saved: SavedMonth) {
  @stored.change(shelf => {
    shelf.months.retain(it => it.name != saved.name)
    shelf.months.insert(0, copy saved)
  })
}

pub fn delete(name: Str) {
  @stored.change(shelf => shelf.months.retain(it => it.name != name))
}

// If its name has been used again since it was deleted, both months are kept.
pub fn restore(deleted: SavedMonth) {
  var name = copy deleted.name
  while find(name) is not none { name += " (restored)" }

  save(SavedMonth { ..deleted, name })
}
