// Finds the dates, numbers and places that a text states.
part figures

import unicode
import ./bilingual { Language, Pair, is_blank }
import ./calendar
import ./lexicon { HalfOfDay, Lexicon, Match, Meaning }
import ./words { Word }

// `text` is as it was written.
pub data Mention { text: Text, meanings: List<Meaning> }

// A clock time such as 20:00 needn't name its half of the day.
pub data Time { figure: Text, half: HalfOfDay? }

pub spec fn is_among(mention: Mention, others: [Mention]) -> Bool {
  any meaning in mention.meanings {
    any other in others { other.meanings.has(meaning) }
  }
}

pub spec fn are_the_same(welsh: [Mention], english: [Mention]) -> Bool {
  (every mention in welsh { is_among(mention, english) })
    and (every mention in english { is_among(mention, welsh) })
}

// Only a name can have several meanings, so a time can't be matched by anything but a time.
pub spec fn is_clear(meanings: [Meaning]) -> Bool {
  meanings.size == 1 or every meaning in meanings { lexicon.is_name(meaning) }
}

pub fn find(text: Str, language: Language, known: Lexicon, code: Str = "") -> List<Mention> {
  claim every mention in result { is_clear(mention.meanings) }
  claim Reader.new(text, language, known, code).is_all_read_as(result)

  Reader.new(text, language, known, code).find()
}

pub type Reader {
  text: Text,
  pub readonly words: List<Word>,
  language: Language,
  known: read Lexicon,
  // The words with a capital in any code that's copied into both languages.
  code_keys: Set<Text>,
}
  claim every word in @words { words.is_word_of(word, @text) }
  claim words.cover_digits(@words, @text)

pub fn Reader.new(written: Str, language: Language, known: Lexicon, code: Str = "") -> Reader {
  claim result.text == words.tidy(written) and result.language == language

  text = words.tidy(written)
  code_keys =
    Set.of(words.split(words.tidy(code)).filter(word => word.has_capital).map(word => word.key))
  Reader { words: words.split(text), text, language, known, code_keys }
}

pub fn Reader.find(self) -> List<Mention> {
  claim every mention in result { is_clear(mention.meanings) }
  claim @is_all_read_as(result)

  var found = List<Mention>(), at: Size = 0, follows_month = false
  while at < @words.size {
    invariant at <= @words.size and @is_read_as(found, at)

    matched = @match_at(at, follows_month) else {
      at += 1
      follows_month = false
      continue
    }

    found.push(@mention(at, matched))
    if matched.meanings.any(meaning => meaning is :place(_)) {
      found.append(@times_in_name(at, matched))
    }

    at = matched.end
    follows_month = matched.meanings.any(meaning => meaning is :month(_))
  }

  found
}

fn Reader.mention(self, at: Size, matched: Match) -> Mention {
  claim result.meanings == matched.meanings

  last = matched.end - 1
  var start = @words[at].start, end = @words[last].end

  // The opening bracket of (0300) 123 is shown with the closing one.
  if @text[..start].ends_with("(") and @text[start..end].has(')') { start -= 1 }

  // The last full stop of 9 p.m. is part of the time.
  is_dotted_time = matched.meanings is [:time(_, _)] and last > at and @gap_before(last) == "."
  if is_dotted_time and @text[end..].starts_with(".") { end += 1 }
  Mention { text: @text[start..end], meanings: matched.meanings }
}

// A name mustn't hide a time, so "Junction 9 pm" states both. A road number such as A5 isn't one.
fn Reader.times_in_name(self, start: Size, name: Match) -> List<Mention> {
  claim every mention in result { mention.meanings is [meaning] and @bears_out(meaning) }

  var found = List<Mention>()
  for at in start..name.end {
    if @words[at].starts_with_figure() and @time(at) is some(time) {
      found.push(@mention(at, time))
    }
  }

  found
}

pub fn Reader.times_in_order(self) -> List<Time> {
  claim result == @timetable()

  var found = List<Time>()
  for at, word in @words {
    invariant found == range_list(0, at).filter_map(earlier => @time_given(earlier))

    if word.starts_with_figure() and @time(at)?.meanings is some([:time(figure, half)]) {
      found.push(Time { figure, half })
    } else if word.as_number() is some((figure, _)) and calendar.has_clock_time(figure) {
      found.push(Time { figure, half: none })
    }
  }

  found
}

fn Reader.gap_before(self, at: Size) -> Str { @text[@words[at - 1].end..@words[at].start] }

// A day and its month are one mention, so "5 May to 6 June" doesn't pass for "6 May to 5 June".
fn Reader.match_at(self, at: Size, follows_month: Bool) -> Match? {
  claim if result is some(matched) { is_clear(matched.meanings) and @is_faithful(at, matched) }
  claim if result is none { not @has_own_figure(at) }

  @day_then_month(at)
    else @month_then_day(at)
    else @known.match_at(@words, at, @language)
    else @month_beside_figure(at)
    else @short_weekday(at)
    else @time(at)
    else @number(at, follows_month)
}

// As in 5 May, 5th of May or 5ed o Fai.
fn Reader.day_then_month(self, at: Size) -> Match? {
  claim if result is some(date) { date.meanings.size == 1 and @is_faithful(at, date) }

  day = try @day(at)
  (month, end) = try @month_after_day(at)
  @with_year(day, month, end)
}

fn Reader.month_after_day(self, at: Size) -> (Int, Size)? {
  next = if @date_key(at + 1) is some("of" | "o") { at + 2 } else { at + 1 }
  if not @continues_date(next) { return none }
  (month, end) = if next > at + 1 or @known.match_at(@words, next, @language) is not none {
    try @month(next)
  } else {
    // Straight after its day, a month's full name needs no capital.
    (try (@short_month(next) else @known.month_named(@words[next])), next + 1)
  }

  // A month that has a day on its own line takes none from the line before.
  has_own_day =
    @after_month(end) is some(day_at) and @has_days(day_at) and @is_one_line(end - 1, day_at)
  if has_own_day and not @is_one_line(at, end - 1) { none } else { (month, end) }
}

fn Reader.is_one_line(self, first: Size, last: Size) -> Bool {
  @words[first + 1..last + 1].all(word => word.line_breaks == 0)
}

// As in May 5, Oct. 5, May the 5th or Mai y 5ed.
fn Reader.month_then_day(self, at: Size) -> Match? {
  claim if result is some(date) { date.meanings.size == 1 and @is_faithful(at, date) }

  (month, end) = try @month(at)
  next = try @after_month(end)
  if @is_until(at) or @is_weekday_before_date(at, next) { return none }
  @with_year(try @day(next), month, next + 1)
}

// Where the day would be, after a month that ends just before the word at `end`.
fn Reader.after_month(self, end: Size) -> Size? {
  next = if @date_key(end) is some("the" | "y") { end + 1 } else { end }
  if @continues_date(next) { next } else { none }
}

// Hyd is short for Hydref, but it's also "until" or "length", as in Hyd 5 Mai.
fn Reader.is_until(self, at: Size) -> Bool {
  @words[at].key == "hyd" and @continues_date(at + 1) and is_blank(@gap_before(at + 1))
}

// Mawrth is Tuesday in Mawrth 6 Ebrill, but it's March in Mawrth 6 - Ebrill 9.
fn Reader.is_weekday_before_date(self, at: Size, day_at: Size) -> Bool {
  @known.match_at(@words, at, @language) is some(name)
    and name.meanings.any(meaning => meaning is :weekday(_))
    and @day_then_month(day_at) is not none
    and @gap_before(day_at + 1).chars.all(char => char.is_space() and char != '\n')
}

// As in Oct 2027, 5/6 Oct or 5/6 june, where the figure isn't one day.
fn Reader.month_beside_figure(self, at: Size) -> Match? {
  claim if result is some(month) { month.meanings.size == 1 and @is_faithful(at, month) }

  follows_figure = at > 0 and @continues_date(at) and @words[at - 1].starts_with_figure()
  leads_figure = @continues_date(at + 1) and @words[at + 1].starts_with_figure()
  if not (follows_figure or leads_figure) or @is_until(at) { return none }
  if @short_month(at) is some(month) { return Match { end: at + 1, meanings: [:month(month)] } }

  // One day would have taken this word by now, unless it's another month's, as in April 5 march.
  if not (follows_figure and @has_days(at - 1) and @day(at - 1) is none) { return none }
  Match { end: at + 1, meanings: [:month(try @known.month_named(@words[at]))] }
}

fn Reader.short_weekday(self, at: Size) -> Match? {
  claim if result is some(day) { day.meanings.size == 1 and @is_faithful(at, day) }

  word = @words[at]
  (language, day) = try calendar.short_weekday(word.key)
  if not word.has_capital or (language != @language and not @code_keys.has(word.key)) {
    return none
  }

  Match { end: at + 1, meanings: [:weekday(day)] }
}

// Whether the word at `at` can be in one date with the word before, as in 5 Oct, 5/Oct or Oct. 5.
fn Reader.continues_date(self, at: Size) -> Bool {
  claim if result { at < @words.size }

  word = @words.get(at) else return false
  if word.is_set_apart() { return false }
  gap = @gap_before(at)
  word.is_joined
    or gap is "/" | "."
    or (unicode.trim(gap) == "." and @short_month(at - 1) is not none)
}

// The key of a word that could link a day and its month, as "of" does.
fn Reader.date_key(self, at: Size) -> Str? {
  word = try @words.get(at)
  if word.is_joined and not word.is_set_apart() { word.key[..] } else { none }
}

fn Reader.day(self, at: Size) -> Int? {
  claim if result is some(day) { @gives_day(at, day) }

  as_day(try @ordinal(at))
}

// Whether the word is a day, or several, as in 5/6 Oct.
fn Reader.has_days(self, at: Size) -> Bool {
  @ordinal(at) is some(figure)
    and figure.split_in(ascii_set("/,-")).all(part => as_day(part) is not none)
}

// The figure of 5, 5th or 5ed.
fn Reader.ordinal(self, at: Size) -> Str? {
  if @time(at) is not none { return none }
  (figure, ending) = try @words[at].as_number()
  if ending is "" | "st" | "nd" | "rd" | "th" | "af" | "il" | "ydd" | "ed" | "fed" | "eg" | "ain" {
    figure
  } else {
    none
  }
}

fn as_day(figure: Str) -> Int? {
  if figure.parse_digits(10) is some(day) and 1 <= day <= 31 { Int(day) } else { none }
}

// Returns the month, and the position after it. Beside a day, it may be cut short, as in 5 Apr.
fn Reader.month(self, at: Size) -> (Int, Size)? {
  claim if result is some((_, end)) {
    at < end <= @words.size and every inside in at..end { not @has_own_figure(inside) }
  }

  if @known.match_at(@words, at, @language) is some(name) {
    for meaning in name.meanings {
      if meaning is :month(month) { return (month, name.end) }
    }

    return none
  }

  (try @short_month(at), at + 1)
}

// Like a whole name, it's known in either language wherever it is.
fn Reader.short_month(self, at: Size) -> Int? {
  claim if result is not none { at < @words.size and not words.has_digit(@words[at].key) }

  word = @words[at]
  if not word.has_capital or word.key.size < 3 { return none }
  index = try calendar.months.find_where(month => {
    is_short_for(word.key, month.welsh) or is_short_for(word.key, month.english)
  })

  index + 1
}

fn is_short_for(key: Str, name: Str) -> Bool {
  key.size < name.size and name.lower_ascii().starts_with(key)
}

fn Reader.with_year(self, day: Int, month: Int, at: Size) -> Match {
  claim result.meanings is [:date(same_day, _, year)] and same_day == day and match year {
    none => result.end == at
    some(figure) => result.end == at + 1 and @gives_year(at, figure)
  }

  if @words.get(at) is some(word)
      and word.key.size == 4
      and word.key.parse_digits(10) is not none
      and @time(at) is none {
    return Match { end: at + 1, meanings: [:date(day: day, month: month, year: word.key)] }
  }

  Match { end: at, meanings: [:date(day: day, month: month, year: none)] }
}

// A figure and then its half of the day, as in 9am, 5 PM, 9.30 y.b. or 9p.m
pub fn Reader.time(self, at: Size) -> Match? {
  claim (result is none) == (@half_at(at) is none)
  claim if result is some(time) {
    time.meanings is [meaning]
      and @gives(at, meaning)
      and at < time.end <= @words.size
      and every inside in at + 1..time.end { not words.has_digit(@words[inside].key) }
  }

  (figure, ending) = try @words[at].as_number()
  var letters: Text = ending, end = at + 1
  if ending.is_empty() {
    if not (try @words.get(end)).is_joined { return none }
    letters = @text[@words[end].start..@words[end].end].lower_ascii()  // A key would make yr a y.

    // In Welsh, "am" by itself is a word, as in "rhif 9 am 2 ddiwrnod".
    if @language is :welsh and letters == "am" and @gap_before(end) != "" { return none }
    end += 1
  }

  if letters.size == 1 and end < @words.size and @gap_before(end) == "." {
    letters.add(".{@words[end].key}")
    end += 1
  }

  Match { end, meanings: [:time(figure: figure, half: try half_of_day(letters))] }
}

table half_of_day(letters: Str) -> HalfOfDay? {
  "am" or "a.m" => :morning
  "yb" or "y.b" => :morning
  "pm" or "p.m" => :after_noon
  "yp" or "y.p" => :after_noon
  "yh" or "y.h" => :after_noon
  _             => none
}

// The groups of 0300 123 321 are one mention, so that they can't change places.
fn Reader.number(self, at: Size, follows_month: Bool) -> Match? {
  claim if result is some(number) { number.meanings.size == 1 and @is_faithful(at, number) }
  claim if result is none { not @has_own_figure(at) }
  proved require @half_at(at) is none

  (first, _) = try @words[at].as_number()
  var figure: Text = first, end = at + 1
  ends_date = follows_month and @continues_date(at) and (@has_days(at) or is_year(first))
  while not ends_date and @continues_number(end) {
    invariant at < end <= @words.size and figure == @groups(at, end)
    invariant every inside in at..end { @half_at(inside) is none }

    figure.add("/{@words[end].key}")
    end += 1
  }

  Match { end, meanings: [:number(figure: figure, letter: words.letters_of_number(@words, at))] }
}

// As in May 2027 or May 2027/28. The 0300 of "Ask May 0300 123 321" isn't one.
fn is_year(figure: Str) -> Bool {
  year = figure.cut('/').0
  year.size == 4 and (year.starts_with("19") or year.starts_with("20"))
}

// Whether the word at `at` is in one number with the word before.
fn Reader.continues_number(self, at: Size) -> Bool {
  claim if result { at < @words.size and @half_at(at) is none }

  at < @words.size
    and @gap_before(at).chars.all(char => is_between_groups(char))
    and @is_group(at - 1)
    and @is_group(at)
}

fn is_between_groups(char: Char) -> Bool {
  char is '/' | ')' | ']' | '}' or (char.is_space() and not words.is_line_break(char))
}

// Whether the word is plain figures, and doesn't start a time, a listed name or a date.
fn Reader.is_group(self, at: Size) -> Bool {
  @words[at].key.chars.all(char => unicode.is_digit(char) or char == '/')
    and @time(at) is none
    and @known.match_at(@words, at, @language) is none
    and not (@has_days(at) and @month_after_day(at) is not none)
}
