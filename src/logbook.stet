// What a logbook records.
import json { Json }
import ./names { Label }

pub type FieldKind = choice | number | text
pub FieldKind is Json

pub type Choices = List<Label>
  where it.size <= 100 and not names.has_repeats(it), "must be up to 100 different choices"

// A column that the officer has added to everyone's logbook.
pub data Field { kind: FieldKind, choices: Choices, required: Bool }
  where (kind == :choice) == (choices.size > 0)

// Whether every value that was logged under `earlier` still fits.
pub fn Field.extends(self, earlier: Field) -> Bool {
  @kind == earlier.kind and earlier.choices.all(choice => @choices.has(choice))
}
