// The wording of one paragraph in both languages, with fields where the officer's entries go.
import ./bilingual { Language, Pair, is_blank }
import ./calendar
import ./draft { Field }
import ./facts { Value }
import ./grammar { Grammar }
import ./letters

pub type Piece = words(Text) | field(Field)

pub type Template { pub readonly name: Text, welsh: List<Piece>, english: List<Piece> }
  // Neither language has a field that the other lacks.
  claim every piece in @welsh {
    if piece is :field(_) { @english.has(piece) }
  }
  claim every piece in @english {
    if piece is :field(_) { @welsh.has(piece) }
  }

pub type BadTemplate = blank | stray_brace | unknown_field(Text) | different_fields

pub fn Template.parse(name: Str, wording: Pair) -> Template {
  welsh = parse_pieces(wording.welsh)
  english = parse_pieces(wording.english)
  if not has_fields_of(welsh, english) or not has_fields_of(english, welsh) {
    fail BadTemplate.different_fields
  }

  Template { name, welsh, english }
}

fn has_fields_of(pieces: [Piece], other: [Piece]) -> Bool {
  other.all(piece => piece is :words(_) or pieces.has(piece))
}

fn parse_pieces(wording: Str) -> List<Piece> {
  if is_blank(wording) { fail BadTemplate.blank }
  var pieces = List<Piece>(), rest: Str = wording
  loop {
    (words, after_brace) = rest.cut('{')
    if words.has('}') { fail BadTemplate.stray_brace }
    pieces.push(:words(words))
    opened = after_brace else return pieces
    (name, some(after_field)) = opened.cut('}') else fail BadTemplate.stray_brace
    pieces.push(:field(Field.named(name) else fail BadTemplate.unknown_field(name)))
    rest = after_field
  }
}

pub fn Template.fields(self) -> Set<Field> {
  Set.of(@english.filter_map(piece => if piece is :field(field) { field } else { none }))
}

// Writes both languages from the same values. There has to be one for each of the fields.
pub fn Template.fill(self, values: Map<Field, Value>, rules: Grammar) -> Pair {
  Pair {
    welsh: write(@welsh, :welsh, values, rules),
    english: write(@english, :english, values, rules),
  }
}

const last_in_list = Pair { welsh: " a ", english: " and " }

fn write(pieces: [Piece], language: Language, values: Map<Field, Value>, rules: Grammar) -> Text {
  var text = ""
  for piece in pieces {
    match piece {
      :words(words) => text.add(words)
      :field(field) => {
        add_value(
          edit text,
          values.get(field) else panic("each field has a value"),
          language,
          rules,
        )
      }
    }
  }

  text
}

fn add_value(edit text: Text, value: Value, language: Language, rules: Grammar) {
  match value {
    :verbatim(pair) => text.add(pair.side(language))
    :time(at) => text.add(calendar.time_text(at))
    :date(date) => add_name(edit text, calendar.date_text(date, language), language, rules)
    :places(places) => for index, place in places {
      if index > 0 {
        text.add(if index + 1 < places.size { ", " } else { last_in_list.side(language) })
      }

      add_name(edit text, place.side(language), language, rules)
    }
  }
}

fn add_name(edit text: Text, name: Str, language: Language, rules: Grammar) {
  if text.is_empty() { return text.add(letters.capitalized(name)) }
  match language {
    :welsh => rules.append(edit text, name)
    :english => text.add(name)
  }
}

pub fn BadTemplate.describe(self) -> Text {
  match self {
    :blank => "the wording is blank"
    :stray_brace => "a brace has no partner"
    :unknown_field(name) => "there's no field called '{name}'"
    :different_fields => "the Welsh and the English don't have the same fields"
  }
}
