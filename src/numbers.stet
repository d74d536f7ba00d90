// Reads a figure that's in no date, time or name, along with any more groups that it has.
part of mentions

// The groups of 0300 123 321 are one mention, so that they can't change places.
fn Reader.number(self, at: Size, follows_month: Bool) -> Match? {
  claim if result is some(number) { number.meanings.size == 1 and @is_faithful(at, number) }
  claim if result is none { not @has_own_figure(at) }
  proved require @half_at(at) is none

  (first, _) = try @words[at].as_number()
  var figure: Text = first, end = at + 1
  ends_date = follows_month and @continues_date(at) and (@has_days(at) or is_year(first))
  while not ends_date and @continues_number(end) {
    invariant at < end <= @words.size and figure == @groups(at, end)
    invariant every inside in at..end { @half_at(inside) is none }

    figure.add("/{@words[end].key}")
    end += 1
  }

  Match { end, meanings: [:number(figure: figure, letter: words.letters_of_number(@words, at))] }
}

// As in May 2027 or May 2027/28. The 0300 of "Ask May 0300 123 321" isn't one.
fn is_year(figure: Str) -> Bool {
  year = figure.cut('/').0
  year.size == 4 and (year.starts_with("19") or year.starts_with("20"))
}

// Whether the word at `at` is in one number with the word before.
fn Reader.continues_number(self, at: Size) -> Bool {
  claim if result { at < @words.size and @half_at(at) is none }

  at < @words.size and @words[at].gap.is_between_groups() and @is_group(at - 1) and @is_group(at)
}

// Whether the word is plain figures, and doesn't start a time, a listed name or a date.
fn Reader.is_group(self, at: Size) -> Bool {
  @words[at].key.chars.all(char => unicode.is_digit(char) or char == '/')
    and @time(at) is none
    and @known.match_at(@words, at, @language) is none
    and not (@has_days(at) and @month_after_day(at) is not none)
}
