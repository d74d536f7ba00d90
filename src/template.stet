// The wording of one paragraph in both languages, with fields where the officer's entries go.
import ./bilingual { Language, Pair, is_blank }
import ./calendar
import ./draft { Field }
import ./facts { Value }
import ./grammar { Grammar }
import ./letters

// A field, and the template's own words that lead up to it.
pub data Slot { lead: Text, field: Field }

pub data Wording { slots: List<Slot>, ending: Text }

pub type Template {
  pub readonly name: Text,
  pub readonly welsh: Wording,
  pub readonly english: Wording,
}
  // Neither language has a field that the other lacks.
  claim every slot in @welsh.slots { asks_for(@english, slot.field) }
  claim every slot in @english.slots { asks_for(@welsh, slot.field) }

pub spec fn asks_for(wording: Wording, field: Field) -> Bool {
  any slot in wording.slots { slot.field == field }
}

pub type BadTemplate = blank | stray_brace | unknown_field(Text) | different_fields

// A wording as a translator writes it, with each field's name in braces.
pub spec fn source(wording: Wording) -> [u8] { source_of(wording.slots) + wording.ending }

spec fn source_of(slots: [Slot]) -> [u8] {
  slots.flat_map(slot => slot.lead + "\{" + slot.field.name() + "}")
}

pub fn Template.parse(name: Str, written: Pair) -> Template {
  claim if succeeds {
    source(result.welsh) == written.welsh and source(result.english) == written.english
  }

  welsh = parse_wording(written.welsh)
  english = parse_wording(written.english)
  if not has_fields_of(welsh, english) or not has_fields_of(english, welsh) {
    fail BadTemplate.different_fields
  }

  Template { name, welsh, english }
}

fn has_fields_of(wording: Wording, other: Wording) -> Bool {
  other.slots.all(theirs => wording.slots.any(ours => ours.field == theirs.field))
}

fn parse_wording(written: Str) -> Wording {
  claim if succeeds { source(result) == written }

  if is_blank(written) { fail BadTemplate.blank }
  var slots = List<Slot>(), rest: Str = written
  loop {
    invariant source_of(slots) + rest == written

    (words, after_brace) = rest.cut('{')
    if words.has('}') { fail BadTemplate.stray_brace }
    opened = after_brace else return Wording { slots, ending: words }
    (name, some(after_field)) = opened.cut('}') else fail BadTemplate.stray_brace
    field = Field.named(name) else fail BadTemplate.unknown_field(name)
    slots.push(Slot { lead: words, field })
    rest = after_field
  }
}

pub fn Template.fields(self) -> List<Field> {
  claim every field: Field { result.has(field) == asks_for(@english, field) }

  Set.of(@english.slots.map(slot => slot.field)).keys()
}

// A wording with each field replaced by that field's own value.
pub spec fn filled(
  wording: Wording,
  language: Language,
  values: Map<Field, Value>,
  rules: Grammar,
) -> [u8] {
  opaque
  filled_up_to(wording.slots.size, wording.slots, language, values, rules) + wording.ending
}

spec fn filled_up_to(
  count: Int,
  slots: [Slot],
  language: Language,
  values: Map<Field, Value>,
  rules: Grammar,
) -> [u8] {
  decreases count

  slot = slots.get(count - 1) else return []
  value = values.get(slot.field) else return []
  lead: Str? = if count == 1 and slot.lead == "" { none } else { slot.lead[..] }
  filled_up_to(count - 1, slots, language, values, rules) + stated(lead, value, language, rules)
}

spec fn stated(lead: Str?, value: Value, language: Language, rules: Grammar) -> [u8] {
  opaque
  match value {
    :verbatim(text) => (lead else "").bytes + text.side(language)
    :time(at) => (lead else "").bytes + calendar.time_text(at)
    :date(date) => named(lead, calendar.date_text(date, language), language, rules)
    :places(places) => listed_up_to(places.size, lead, places, language, rules)
  }
}

// As in "A, B and C".
spec fn listed_up_to(
  count: Int,
  lead: Str?,
  places: [Pair],
  language: Language,
  rules: Grammar,
) -> [u8] {
  decreases count

  place = places.get(count - 1) else return []
  if count == 1 { return named(lead, place.side(language), language, rules) }
  separator: Str = if count < places.size {
    ", "
  } else if language is :welsh {
    " a "
  } else {
    " and "
  }

  listed_up_to(count - 1, lead, places, language, rules)
    + named(separator, place.side(language), language, rules)
}

// Only the Welsh has letter changes.
spec fn named(lead: Str?, name: Str, language: Language, rules: Grammar) -> [u8] {
  opaque
  words = lead else return letters.capitalized(name)
  if language is :english { words.bytes + name } else { rules.phrase(words, name) }
}

// Writes both languages from the same values. There has to be one for each of the fields.
pub fn Template.fill(self, values: Map<Field, Value>, rules: Grammar) -> Pair {
  claim result.welsh == filled(@welsh, :welsh, values, rules)
  claim result.english == filled(@english, :english, values, rules)

  Pair {
    welsh: write(@welsh, :welsh, values, rules),
    english: write(@english, :english, values, rules),
  }
}

const last_in_list = Pair { welsh: " a ", english: " and " }

// Each value is written with its own lead alone, so it can't change the entry before it.
fn write(wording: Wording, language: Language, values: Map<Field, Value>, rules: Grammar) -> Text {
  claim result == filled(wording, language, values, rules)

  var text = ""
  for index, slot in wording.slots {
    // What's been written is never changed by a later field.
    invariant text == filled_up_to(index, wording.slots, language, values, rules)

    value = values.get(slot.field) else panic("each field has a value")
    lead: Str? = if index == 0 and slot.lead.is_empty() { none } else { slot.lead[..] }
    text.add(with_value(lead, value, language, rules))
  }

  text + wording.ending
}

// There's no lead at the very start of a paragraph.
fn with_value(lead: Str?, value: Value, language: Language, rules: Grammar) -> Text {
  claim result == stated(lead, value, language, rules)

  match value {
    :verbatim(pair) => (lead else "") + pair.side(language)
    :time(at) => (lead else "") + calendar.time_text(at)
    :date(date) => with_name(lead, calendar.date_text(date, language), language, rules)
    :places(places) => with_places(lead, places, language, rules)
  }
}

fn with_places(lead: Str?, places: [Pair], language: Language, rules: Grammar) -> Text {
  claim result == listed_up_to(places.size, lead, places, language, rules)

  var text = ""
  for index, place in places {
    separator: Str = if index + 1 < places.size { ", " } else { last_in_list.side(language) }
    before = if index == 0 { lead } else { some(separator) }
    text.add(with_name(before, place.side(language), language, rules))
  }

  text
}

fn with_name(lead: Str?, name: Str, language: Language, rules: Grammar) -> Text {
  claim result == named(lead, name, language, rules)

  words = lead else return letters.capitalized(name)
  match language {
    :welsh => rules.phrase(words, name)
    :english => words + name
  }
}

pub fn BadTemplate.describe(self) -> Text {
  match self {
    :blank => "the wording is blank"
    :stray_brace => "a brace has no partner"
    :unknown_field(name) => "there's no field called '{name}'"
    :different_fields => "the Welsh and the English don't have the same fields"
  }
}
