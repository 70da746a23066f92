// What a logbook records.
import json { Json }
import time { Date }
import ./names { Label, Name }

pub type FieldKind = choice | number | text
pub FieldKind is Json

pub type Choices = List<Label>
  where it.size <= 100 and not names.has_repeats(it), "must be up to 100 different choices"

// A column that the officer has added to everyone's logbook.
pub data Field {
  kind: FieldKind,
  choices: Choices,
  required: Bool,
  min: Number? = none,
  max: Number? = none,
} where (kind == :choice) == (choices.size > 0)

// Whether every value that was logged under `earlier` still fits.
pub fn Field.extends(self, earlier: Field) -> Bool {
  claim if result {
    every value: Value {
      if earlier.accepts(value) { @accepts(value) }
    }
  }

  @kind == earlier.kind and earlier.choices.all(choice => @choices.has(choice))
}

pub type Kg = Decimal(3)
pub type CatchWeight = Kg where 0 < it <= 100_000, "must be over 0, and at most 100000"

pub type Number = Decimal(6)
pub type Words = Text where it.char_count() <= 500, "must be at most 500 characters"

pub type Value = number(Number) | text(Words)
pub Value is Json { tag = :untagged }

pub fn Field.accepts(self, value: Value) -> Bool {
  match @kind {
    :choice => value is :text(choice) and @choices.any(known => known == choice)
    :number => value is :number(_)
    :text => value is :text(_)
  }
}

// This is apart from `accepts`, since a range only applies to what's logged from then on.
pub fn Field.is_in_range(self, value: Value) -> Bool {
  :number(number) = value else return true
  (@min else number) <= number <= (@max else number)
}

// One entry in a diver's log. It has no Json line, so that it can't be sent by accident.
pub data Catch {
  date: Date,
  area: Label,
  kg: CatchWeight,
  fields: Map<Name, Value>,

  // If it was added on a closed day, how many tables had been published by then.
  late_after: Size? = none,
}

// Divers write their local date, and the service doesn't know their time zone.
pub fn has_begun_somewhere(date: Date, now: Moment) -> Bool { date.start_of_day() <= now + 14h }
