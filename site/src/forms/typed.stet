// Reads the fields that several forms share.
import unicode
import ../rules/cover { Name, as_it_reads, max_name_length }
import ../rules/rates { Value, max_value }

// What a form still needs, as a sentence.
pub data Gap { message: Text }

// What a form comes to so far, or else the sentence about what it still needs.
pub type Proposal<T> = ready(T) | unfinished(Text)

// `what` names the field, as in "the street address".
pub fn read_name(typed: Str, what: Str) -> Name {
  name = unicode.trim(typed)
  if name.char_count() > max_name_length {
    fail Gap { message: "Keep {what} to {max_name_length} characters." }
  }

  if as_it_reads(name).is_empty() { fail Gap { message: "Enter {what}." } }
  name
}

pub fn read_value(typed: Int?) -> Value {
  Value.of(typed else 0) else fail Gap {
    message: "Enter a value in whole dollars, from $1 to ${max_value.with_commas()}.",
  }
}

// An item is known by its name, so "road  BIKE" has to mean the "Road bike" that's already there.
pub fn spelled_as_before(name: Str, known: [Text]) -> Text {
  known.first_where(other => as_it_reads(other) == as_it_reads(name)) else name
}
