// Every puzzle that can be played, and the name that it goes by in links.
import ./lessons { Lesson }
import ./rules/puzzle { Puzzle }
import ./rules/setter { Level }

pub type Shelf = lessons | level(Level)

pub const shelves: List<Shelf> = [Shelf.lessons] + Level.all.map(level => Shelf.level(level))

pub fn Shelf.title(self) -> Text {
  if self is :level(level) { level.title } else { "Lessons" }
}

fn Shelf.word(self) -> Text {
  if self is :level(level) { level.name } else { "lesson" }
}

pub fn Shelf.last_number(self) -> Int {
  if self is :lessons { lessons.all.size } else { 9999 }
}

pub data Entry { shelf: Shelf, number: Int } where 1 <= number <= shelf.last_number()

pub const first = Entry { shelf: :lessons, number: 1 }

// Reads a name such as "dynamo-12".
pub fn named(name: Str) -> Entry? {
  (word, some(digits)) = name.cut('-') else return none
  shelf = try shelves.first_where(shelf => shelf.word() == word)
  number = try digits.to_int()
  if 1 <= number <= shelf.last_number() { Entry { shelf, number } } else { none }
}

pub fn Entry.name(self) -> Text { "{@shelf.word()}-{@number}" }

pub proof fn names_differ(one: Entry, other: Entry) {
  claim if one.name() == other.name() { one == other }
}

// A puzzle's link opens that puzzle.
pub proof fn name_leads_back(entry: Entry) { claim named(entry.name()) == entry }

pub fn Entry.label(self) -> Text {
  if @shelf is :level(level) { "{level.title} no. {@number}" } else { "Lesson {@number}" }
}

pub fn Entry.lesson(self) -> Lesson? {
  if @shelf is :lessons { lessons.all[@number - 1] } else { none }
}

pub fn Entry.puzzle(self) -> Puzzle {
  match @shelf {
    :lessons => lessons.all[@number - 1].puzzle()
    :level(level) => setter.set_puzzle(level, @number)
  }
}

// After the last puzzle on a shelf comes the first on the next.
pub fn Entry.next(self) -> Entry {
  if @number < @shelf.last_number() { return Entry { shelf: @shelf, number: @number + 1 } }
  position = shelves.find(@shelf) else panic("every shelf is listed")
  Entry { shelf: shelves[(position + 1) % shelves.size], number: 1 }
}
