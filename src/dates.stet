// Reads a date, a month or a weekday.
part of mentions

// How closely a gap links two words of a date, from the closest down. Four questions depend on it,
// and each stops at a different point:
// - `is_weekday_before_date` takes just a space.
// - `is_until` takes a wrap too.
// - `date_key` takes a hyphen as well.
// - `continues_date` takes a mark besides, and a spaced full stop after a short month.
type Link =
  | space        // 5 May
  | wrap         // 5, and May on the next line
  | hyphen       // 5-May, or with an apostrophe
  | mark         // 5/May or 5.May
  | spaced_stop  // Oct. 5
  | apart        // 5 - May, a blank line, or anything else

// Only LF makes a wrap here, so any other line break, such as a lone CR or U+2028, is a space. That
// differs from `is_one_line` and from a blank line, which count every kind.
fn link_of(gap: Gap) -> Link {
  if gap.has_spaced_hyphen() or gap.has_blank_line() { return :apart }
  if gap.is_blank() {
    return if gap.text.has('\n') { :wrap } else { :space }
  }

  if gap.is_joining() { return :hyphen }
  if gap.text is "/" | "." { return :mark }
  if unicode.trim(gap.text) == "." { :spaced_stop } else { :apart }
}

fn Reader.link_before(self, at: Size) -> Link {
  claim if result is not :apart { at < @words.size }

  if @words.get(at) is some(word) { link_of(word.gap) } else { :apart }
}

// Whether the word at `at` can be in one date with the word before, as in 5 Oct, 5/Oct or Oct. 5.
fn Reader.continues_date(self, at: Size) -> Bool {
  claim if result { at < @words.size }

  match @link_before(at) {
    :space | :wrap | :hyphen | :mark => true
    :spaced_stop => @short_month(at - 1) is not none
    :apart => false
  }
}

// The key of a word that could link a day and its month, as "of" does.
fn Reader.date_key(self, at: Size) -> Str? {
  if @link_before(at) is :space | :wrap | :hyphen { @words[at].key[..] } else { none }
}

// As in 5 May, 5th of May or 5ed o Fai.
fn Reader.day_then_month(self, at: Size) -> Match? {
  claim if result is some(date) { date.meanings.size == 1 and @is_faithful(at, date) }

  day = try @day(at)
  (month, end) = try @month_after_day(at)
  @with_year(day, month, end)
}

fn Reader.month_after_day(self, at: Size) -> (Int, Size)? {
  next = if @date_key(at + 1) is some("of" | "o") { at + 2 } else { at + 1 }
  if not @continues_date(next) { return none }
  (month, end) = if next > at + 1 or @known.match_at(@words, next, @language) is not none {
    try @month(next)
  } else {
    // Straight after its day, a month's full name needs no capital.
    (try (@short_month(next) else @known.month_named(@words[next])), next + 1)
  }

  // A month that has a day on its own line takes none from the line before.
  has_own_day =
    @after_month(end) is some(day_at) and @has_days(day_at) and @is_one_line(end - 1, day_at)
  if has_own_day and not @is_one_line(at, end - 1) { none } else { (month, end) }
}

fn Reader.is_one_line(self, first: Size, last: Size) -> Bool {
  @words[first + 1..last + 1].all(word => not word.gap.has_line_break())
}

// As in May 5, Oct. 5, May the 5th or Mai y 5ed.
fn Reader.month_then_day(self, at: Size) -> Match? {
  claim if result is some(date) { date.meanings.size == 1 and @is_faithful(at, date) }

  (month, end) = try @month(at)
  next = try @after_month(end)
  if @is_until(at) or @is_weekday_before_date(at, next) { return none }
  @with_year(try @day(next), month, next + 1)
}

// Where the day would be, after a month that ends just before the word at `end`.
fn Reader.after_month(self, end: Size) -> Size? {
  next = if @date_key(end) is some("the" | "y") { end + 1 } else { end }
  if @continues_date(next) { next } else { none }
}

// Hyd is short for Hydref, but it's also "until" or "length", as in Hyd 5 Mai.
fn Reader.is_until(self, at: Size) -> Bool {
  @words[at].key == "hyd" and @link_before(at + 1) is :space | :wrap
}

// Mawrth is Tuesday in Mawrth 6 Ebrill, but it's March in Mawrth 6 - Ebrill 9.
fn Reader.is_weekday_before_date(self, at: Size, day_at: Size) -> Bool {
  @known.match_at(@words, at, @language) is some(name)
    and name.meanings.any(meaning => meaning is :weekday(_))
    and @day_then_month(day_at) is not none
    and @link_before(day_at + 1) is :space
}

// As in Oct 2027, 5/6 Oct or 5/6 june, where the figure isn't one day.
fn Reader.month_beside_figure(self, at: Size) -> Match? {
  claim if result is some(month) { month.meanings.size == 1 and @is_faithful(at, month) }

  follows_figure = at > 0 and @words[at - 1].starts_with_figure() and @continues_date(at)
  leads_figure =
    @words.get(at + 1) is some(next) and next.starts_with_figure() and @continues_date(at + 1)
  if not (follows_figure or leads_figure) or @is_until(at) { return none }
  if @short_month(at) is some(month) { return Match { end: at + 1, meanings: [:month(month)] } }

  // One day would have taken this word by now, unless it's another month's, as in April 5 march.
  if not (follows_figure and @has_days(at - 1) and @day(at - 1) is none) { return none }
  Match { end: at + 1, meanings: [:month(try @known.month_named(@words[at]))] }
}

fn Reader.short_weekday(self, at: Size) -> Match? {
  claim if result is some(day) { day.meanings.size == 1 and @is_faithful(at, day) }

  word = @words[at]
  (language, day) = try calendar.short_weekday(word.key)
  if not word.has_capital or (language != @language and not @reference_keys.has(word.key)) {
    return none
  }

  Match { end: at + 1, meanings: [:weekday(day)] }
}

fn Reader.day(self, at: Size) -> Int? {
  claim if result is some(day) { @gives_day(at, day) }

  as_day(try @ordinal(at))
}

// Whether the word is a day, or several, as in 5/6 Oct.
fn Reader.has_days(self, at: Size) -> Bool {
  @ordinal(at) is some(figure)
    and figure.split_in(ascii_set("/,-")).all(part => as_day(part) is not none)
}

// The figure of 5, 5th or 5ed.
fn Reader.ordinal(self, at: Size) -> Str? {
  if @time(at) is not none { return none }
  (figure, ending) = try @words[at].as_number()
  if ending is "" | "st" | "nd" | "rd" | "th" | "af" | "il" | "ydd" | "ed" | "fed" | "eg" | "ain" {
    figure
  } else {
    none
  }
}

fn as_day(figure: Str) -> Int? {
  if figure.parse_digits(10) is some(day) and 1 <= day <= 31 { Int(day) } else { none }
}

// Returns the month, and the position after it. Beside a day, it may be cut short, as in 5 Apr.
fn Reader.month(self, at: Size) -> (Int, Size)? {
  claim if result is some((_, end)) {
    at < end <= @words.size and every inside in at..end { not @has_own_figure(inside) }
  }

  if @known.match_at(@words, at, @language) is some(name) {
    for meaning in name.meanings {
      if meaning is :month(month) { return (month, name.end) }
    }

    return none
  }

  (try @short_month(at), at + 1)
}

// Like a whole name, it's known in either language wherever it is.
fn Reader.short_month(self, at: Size) -> Int? {
  claim if result is not none { at < @words.size and not words.has_digit(@words[at].key) }

  word = @words[at]
  if not word.has_capital or word.key.size < 3 { return none }
  index = try calendar.months.find_where(month => {
    is_short_for(word.key, month.welsh) or is_short_for(word.key, month.english)
  })

  index + 1
}

fn is_short_for(key: Str, name: Str) -> Bool {
  key.size < name.size and name.lower_ascii().starts_with(key)
}

fn Reader.with_year(self, day: Int, month: Int, at: Size) -> Match {
  claim result.meanings is [:date(same_day, _, year)] and same_day == day and match year {
    none => result.end == at
    some(figure) => result.end == at + 1 and @gives_year(at, figure)
  }

  if @words.get(at) is some(word)
      and word.key.size == 4
      and word.key.parse_digits(10) is not none
      and @time(at) is none {
    return Match { end: at + 1, meanings: [:date(day: day, month: month, year: word.key)] }
  }

  Match { end: at, meanings: [:date(day: day, month: month, year: none)] }
}
