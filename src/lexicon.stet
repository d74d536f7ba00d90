// Every way to write a listed place, a month or a weekday, in either language.
import unicode
import ./bilingual { Language, Pair }
import ./calendar
import ./grammar { Grammar }
import ./words { Word }

pub type HalfOfDay = morning | after_noon

pub type Meaning =
  // A number's groups have slashes between them here, however they were written.
  | number(figure: Text, letter: Text)
  | time(figure: Text, half: HalfOfDay)
  | date(day: Int, month: Int, year: Text?)
  | month(Int)
  | weekday(Int)
  | place(Pair)

pub spec fn is_name(meaning: Meaning) -> Bool { meaning is :month(_) | :weekday(_) | :place(_) }

// A Welsh name, and a form that the tables give it.
data Change { name: Text, form: Text }

// A meaning, and the position of each word that has a hyphen before it as the name is listed.
data Listing { meaning: Meaning, hyphens: List<Size> }

// One spelling can have several meanings. Borth is a place, and it's also Porth after i.
type Spelling {
  plain: List<Listing> = [],
  mutated: List<(Listing, Change)> = [],
  needs_capital: Bool = true,
}
  claim every listed in @plain { is_name(listed.meaning) }
  claim every each in @mutated { is_name(each.0.meaning) }

pub type Lexicon {
  // The first words of a longer name are here too, with no meanings, so a search knows to go on.
  spellings: Map<Text, Spelling> = Map(),
  // Each month's number, by the key of each form of its full name.
  months: Map<Text, Int> = Map(),
  rules: Grammar,
}

// A name that ends just before the word at `end`.
pub data Match { end: Size, meanings: List<Meaning> }

pub fn Lexicon.new(places: [Pair], rules: Grammar) -> Lexicon {
  var known = Lexicon { rules }
  for place in places { known.add(place, :place(place)) }
  for index, month in calendar.months {
    known.add(month, :month(index + 1))
    known.add(Pair { ..month, welsh: "mis {month.welsh}" }, :month(index + 1))
    for form in [month.english, month.welsh] + rules.changed_forms(month.welsh) {
      known.months[unicode.lower(form)] = index + 1
    }
  }

  // Mawrth alone may be March or Tuesday, so it's the longer spellings that tell them apart.
  for index, day in calendar.weekdays {
    // A full name is listed with no capital, so that it needs none. But llun alone is a picture.
    full = Pair { welsh: day.welsh.lower_ascii(), english: day.english.lower_ascii() }
    known.add(full, :weekday(index + 1))
    other = Pair { welsh: day.welsh.trim_prefix("dydd "), english: "{full.english}s" }
    known.add(other, :weekday(index + 1))
  }

  // Maw is read as Mawrth is.
  for name in ["Maw", "mis Maw"] { known.add(Pair.same(name), :month(3)) }
  for name in ["Maw", "dydd Maw"] { known.add(Pair.same(name), :weekday(2)) }

  known
}

// `rules` have to give the places that are known already the same forms as before.
pub fn Lexicon.add_places(edit self, places: [Pair], rules: Grammar) {
  @rules = rules
  for place in places { @add(place, :place(place)) }
}

fn Lexicon.add(edit self, name: Pair, meaning: Meaning) {
  proved require is_name(meaning)

  for language in Language.all { @add_spelling(name.side(language), meaning, change: none) }

  for form in @rules.changed_forms(name.welsh) {
    @add_spelling(form, meaning, Change { name: name.welsh, form })
  }
}

fn Lexicon.add_spelling(edit self, name: Str, meaning: Meaning, change: Change?) {
  proved require is_name(meaning)

  parts = words.split(words.tidy(name))
  @add_words(parts, meaning, change)

  // Stryd Fawr and A5 are names without their articles too, but Maes is just a word.
  if parts is [first, second, ..] and first.is_article() {
    if parts.size > 2 or second.as_number() is not none { @add_words(parts[1..], meaning, change) }
  }
}

fn Lexicon.add_words(edit self, parts: [Word], meaning: Meaning, change: Change?) {
  proved require is_name(meaning)

  var key = "", hyphens = List<Size>()
  for index, word in parts {
    extend_key(edit key, word)
    if word.gap.has_hyphen() { hyphens.push(index) }
    edit spelling = @spellings.get_or_insert(key, Spelling {})
    if index + 1 < parts.size { continue }
    listed = Listing { meaning, hyphens }
    match change {
      some(made) => spelling.mutated.push((listed, made))
      none => spelling.plain.push(listed)
    }

    if not has_capital(parts) { spelling.needs_capital = false }
  }
}

fn extend_key(edit key: Text, word: Word) {
  if not key.is_empty() {
    key.add(if word.gap.is_joining() { " " } else { "," })
  }

  key.add(word.key)
}

// It's the capital that tells May from may, and Mold from mold.
fn has_capital(parts: [Word]) -> Bool {
  parts.any(word => word.has_capital and not word.is_article())
}

// Finds the longest name that starts at a word.
//
// A name is known in either language wherever it is, so a person called May can be in both texts.
pub fn Lexicon.match_at(self, text: [Word], start: Size, language: Language) -> Match? {
  claim if result is some(name) { start < name.end <= text.size }
  claim if result is some(name) {
    every meaning in name.meanings { is_name(meaning) }
  }

  before: Str? = if language is :welsh and start > 0 { text[start - 1].key[..] } else { none }
  var key = "", longest: Match? = none
  for index in start..text.size {
    extend_key(edit key, text[index])
    spelling = @spellings.get(key) else break
    if spelling.needs_capital and not has_capital(text[start..index + 1]) { continue }
    meanings = spelling.meanings(text[start..index + 1], before, @rules)
    if not meanings.is_empty() { longest = Match { end: index + 1, meanings } }
  }

  longest
}

// The month that a word names in full, whatever its capitals. Without one, may is just a word.
pub fn Lexicon.month_named(self, word: Word) -> Int? {
  claim if result is not none { not words.has_digit(word.key) }

  if (word.key == "may" and not word.has_capital) or word.as_number() is not none { return none }
  @months.get(word.key)
}

// A spelling that's a name itself is another's mutation only if the word before makes that change.
fn Spelling.meanings(self, written: [Word], before: Str?, rules: Grammar) -> List<Meaning> {
  claim every meaning in result { is_name(meaning) }

  var meanings = @plain.filter_map(listed => listed.meaning_of(written))
  is_name_itself = not meanings.is_empty()
  for (listed, change) in @mutated {
    meaning = listed.meaning_of(written) else continue
    if not is_name_itself or (before is some(word) and change.follows(word, rules)) {
      meanings.push(meaning)
    }
  }

  meanings
}

// A name isn't read across a blank line, or across a spaced hyphen unless it's listed with one
// there.
fn Listing.meaning_of(self, written: [Word]) -> Meaning? {
  for at in 1..written.size {
    gap = written[at].gap
    if gap.has_blank_line() or (gap.has_spaced_hyphen() and not @hyphens.has(at)) { return none }
  }

  @meaning
}

// The word may be a trigger's joined form, as ym is of yn.
fn Change.follows(self, word: Str, rules: Grammar) -> Bool {
  if rules.mutate(word, @name) == @form { return true }
  rules.joins.any((key, joined) => joined == word and rules.mutate(key.0, @name) == @form)
}
