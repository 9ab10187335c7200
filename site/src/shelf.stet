// The saved months. Each is a whole copy, so later changes to a client don't reach it.
import json { Json, RawJson }
import storage
import ./rules/month { Month }

pub data SavedMonth is Json { key name: Text, month: Month }

// A month that can't be read is kept as it was, since another version of the page may read it.
data Shelf { months: List<SavedMonth> = [], damaged: List<RawJson> = [] }
Shelf is Json { is_saved = true }

data RawShelf is Json { months: List<RawJson> = [], damaged: List<RawJson> = [] }

fn RawShelf.read(self) -> Shelf? { json.try_decode<Shelf>(json.encode(self)) }

// Each month is read by itself, so that one that's damaged hides no other.
fn read_shelf(text: Str) -> Shelf? {
  raw = try json.try_decode<RawShelf>(text)
  var shelf = Shelf {}
  for entry in raw.months + raw.damaged {
    alone = RawShelf { months: [entry] }
    match alone.read() {
      some(sound) => shelf.months.extend(sound.months)
      none => shelf.damaged.push(entry)
    }
  }

  shelf
}

fn Shelf.has(self, month: Month) -> Bool { @months.any(it => it.month == month) }

// Returns the first of `name_for(1)`, `name_for(2)` and so on that no saved month has.
fn Shelf.free_name(self, name_for: pure fn(Int) -> Text) -> Text {
  claim every saved in @months { saved.name != result }

  var number = 1, name = name_for(1)
  while @months.any(it => it.name == name) {
    number += 1
    name = name_for(number)
  }

  name
}

// Adds a month that isn't here, under a name that's free, and returns that.
fn Shelf.add_if_missing(edit self, month: Month, title: Str) -> Text? {
  claim any saved in @months { saved.month == month }
  claim (result is none) == any saved in old @months { saved.month == month }
  claim @damaged == old @damaged
  claim match result {
    some(name) => @months == [SavedMonth { name, month }] + old @months
      and every saved in old @months { saved.name != name }
    none => @months == old @months
  }

  if @has(month) { return none }
  name = @free_name(number => if number == 1 {
    "{title} (set aside)"
  } else {
    "{title} (set aside {number})"
  })

  @months.insert(0, SavedMonth { name, month })
  name
}

const place = "saved-months"

live stored = storage.slot(place, Shelf {}, from_text: read_shelf)

pub live months = @stored.value.months
pub live damaged_count = @stored.value.damaged.size
pub live is_unreadable = @stored.is_unreadable

// If this is true, `months` has changes that the browser didn't keep.
pub live has_failed = @stored.has_failed

pub fn find(name: Str) -> SavedMonth? { @months.first_where(it => it.name == name) }

// The newest comes first. It replaces any that has the same name, and returns that one.
pub fn save(saved: SavedMonth) -> SavedMonth? {
  @stored.change(shelf => {
    replaced = copy shelf.months.first_where(it => it.name == saved.name)
    shelf.months.retain(it => it.name != saved.name)
    shelf.months.insert(0, copy saved)
    replaced
  })
}

// The list may have months that the browser didn't keep, so this asks the browser.
fn outlasts_reload(month: Month) -> Bool {
  text = Storage.get(:local, place) else return false
  read_shelf(text)?.has(month) == true
}

pub type CopyNotStored {}

// Makes sure that a saved month is the same as `month`, even after a reload. Returns the name of
// the copy, if it had to make one.
pub fn set_aside(month: Month, title: Str) -> Text? {
  if @stored.value.has(month) and outlasts_reload(month) { return none }
  added = @stored.change(shelf => shelf.add_if_missing(month, title))
  if not @stored.has_failed { return added }
  if added is some(name) { delete(name) }
  fail CopyNotStored {}
}

pub fn delete(name: Str) {
  @stored.change(shelf => shelf.months.retain(it => it.name != name))
}

// Brings back a month that was deleted or replaced. If its name is taken, both months are kept.
pub fn restore(lost: SavedMonth) {
  name = @stored.value.free_name(number => lost.name + " (restored)".repeat(number - 1))
  _ = save(SavedMonth { ..lost, name })
}
