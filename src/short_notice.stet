// The one-line notices for the residents' alerts.
import unicode
import ./bilingual { Language, Pair }
import ./compose
import ./draft { Draft, Field }
import ./facts { Value }
import ./tables { Tables }
import ./template { Template }

// The most that the alerts service takes.
const max_characters = 160

const wording = Template.parse("Short notice", Pair {
  welsh: `Cau ffordd {reference}: {streets} yn {town}, o {start_date} tan {end_date}.`,
  english: `Road closure {reference}: {streets} in {town}, from {start_date} to {end_date}.`,
})

// It ends a list that's been cut, as one more place would.
const other_roads = Pair { welsh: "ffyrdd eraill", english: "other roads" }

// Both languages, with no line ending.
pub type ShortNotice { pub readonly text: Pair }
  claim is_short(@text)

pub spec fn is_short(text: Pair) -> Bool {
  unicode.grapheme_count(text.welsh) <= 160 and unicode.grapheme_count(text.english) <= 160
}

// Both languages leave off the same streets, so that they state the same places. Returns none if
// either is too long even with just the first.
pub fn write(draft: Draft, tables: Tables) -> ShortNotice? {
  spec entered = value_of(draft, :fact(:streets), tables)
  spec whole = with_streets(entered, draft, tables)

  // Nothing is left off a notice that fits.
  claim if is_short(whole) { result?.text == whole }

  // Otherwise it has the first few streets, and the next wouldn't fit.
  claim if not is_short(whole) and result is some(notice) {
    entered is :places(all) and any count in 1..all.size {
      notice.text == with_first(count, all, draft, tables)
        and (count + 1 == all.size or not is_short(with_first(count + 1, all, draft, tables)))
    }
  }

  claim if result is none and entered is :places(all) and all.size > 1 {
    not is_short(with_first(1, all, draft, tables))
  }

  streets = value_of(draft, :fact(:streets), tables)
  if if_it_fits(with_streets(streets, draft, tables)) is some(notice) { return notice }
  :places(all) = streets else return none

  // Each street makes it longer, so counting up ends early, however many there are.
  var longest: ShortNotice? = none
  for count in 1..all.size {
    invariant match longest {
      none => count == 1
      some(notice) => count > 1 and notice.text == with_first(count - 1, all, draft, tables)
    }

    longest = if_it_fits(with_first(count, all, draft, tables)) else return longest
  }

  longest
}

fn with_first(count: Size, streets: [Pair], draft: Draft, tables: Tables) -> Pair {
  with_streets(:places(streets[..count] + [other_roads]), draft, tables)
}

fn with_streets(streets: Value, draft: Draft, tables: Tables) -> Pair {
  // Each language is its own wording, filled from the same values.
  claim any values: Map<Field, Value> {
    result.welsh == template.filled(wording.welsh, :welsh, values, tables.grammar)
      and result.english == template.filled(wording.english, :english, values, tables.grammar)
      and every field, value in values {
        value == if field is :fact(:streets) { streets } else { value_of(draft, field, tables) }
      }
  }

  values = Map.of(wording.fields(), field => {
    (field, if field is :fact(:streets) { streets } else { value_of(draft, field, tables) })
  })

  wording.fill(values, tables.grammar)
}

// Each of the wording's fields is required, so it has just one value.
fn value_of(draft: Draft, field: Field, tables: Tables) -> Value {
  // A place or a date is the very one that the full notices have.
  claim compose.values_of(draft, field, tables).first() is some(entered)
    and if entered is :verbatim(_) { result is :verbatim(_) } else { result == entered }

  value = compose.values_of(draft, field, tables)[0]
  :verbatim(text) = value else return value
  :verbatim(Pair { welsh: text.welsh.replace("\n", " "), english: text.english.replace("\n", " ") })
}

fn if_it_fits(text: Pair) -> ShortNotice? {
  fits = Language.all.all(language => unicode.grapheme_count(text.side(language)) <= max_characters)
  if fits { ShortNotice { text } } else { none }
}
