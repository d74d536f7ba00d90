// The one-line notices for the residents' alerts.
import unicode
import ./bilingual { Language, Pair }
import ./compose
import ./draft { Draft, Field }
import ./facts { Value }
import ./tables { Tables }
import ./template { Template }

// The most that the alerts service takes.
pub const max_characters = 160

const wording = Template.parse("Short notice", Pair {
  welsh: `Cau ffordd {reference}: {streets} yn {town}, o {start_date} tan {end_date}.`,
  english: `Road closure {reference}: {streets} in {town}, from {start_date} to {end_date}.`,
})

// It ends a list that's been cut, as one more place would.
const other_roads = Pair { welsh: "ffyrdd eraill", english: "other roads" }

// Both languages, with no line ending.
pub type ShortNotice { pub readonly text: Pair }

// Both languages leave off the same streets, so that they state the same places. Returns none if
// either is too long even with just the first.
pub fn write(given: Draft, supplied: Tables) -> ShortNotice? {
  var values = Map.of(wording.fields(), field => (field, value_of(given, field, supplied)))
  if if_it_fits(wording.fill(values, supplied.grammar)) is some(whole) { return whole }
  some(:places(streets)) = copy values.get(:fact(:streets)) else return none

  // Each street makes it longer, so counting up ends early, however many there are.
  var longest: ShortNotice? = none
  for count in 1..streets.size {
    values[:fact(:streets)] = :places(streets[..count] + [other_roads])
    longest = if_it_fits(wording.fill(values, supplied.grammar)) else return longest
  }

  longest
}

// Each of the wording's fields is required, so it has just one value.
fn value_of(given: Draft, field: Field, supplied: Tables) -> Value {
  value = compose.values_of(given, field, supplied)[0]
  :verbatim(text) = value else return value
  :verbatim(Pair { welsh: text.welsh.replace("\n", " "), english: text.english.replace("\n", " ") })
}

fn if_it_fits(text: Pair) -> ShortNotice? {
  fits = Language.all.all(language => unicode.grapheme_count(text.side(language)) <= max_characters)
  if fits { ShortNotice { text } } else { none }
}
