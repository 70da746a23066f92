// The names that the officer gives to things.

// What a row or a column is called, such as an area or a species. Parentheses at the start are kept
// for the lines that the service adds by itself.
pub type Label = Text
  where is_label(it), "must be 1 to 60 characters, with no space at either end and no ( in front"

fn is_label(text: Str) -> Bool {
  1 <= text.char_count() <= 60
    and text == text.trim()
    and not text.starts_with("(")
    and not text.char_list().any(char => char.is_unsafe_to_print())
}

expect is_label("Actaeon Island (south)") and is_label("Pāua 7")
expect not is_label(each("", " 13A", "13A ", "(other)", "a\nb", "a".repeat(61)))

// What a field or a grouping is called. It goes in paths and in JSON keys.
pub type Name = Text where is_name(it), "must be 1 to 40 of a-z, 0-9, _ and -"

fn is_name(text: Str) -> Bool {
  1 <= text.size <= 40 and text.bytes.all(byte => byte is 'a'..='z' | '0'..='9' | '_' | '-')
}

expect is_name("depth_m") and is_name("zones-2027")
expect not is_name(each("", "Depth", "a/b", "a".repeat(41)))

pub fn has_repeats(labels: [Label]) -> Bool { Set.of(labels).size < labels.size }
