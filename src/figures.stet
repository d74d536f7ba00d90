// What it means for two texts to give the same figures. Only claims use this. It's stated word by
// word, so a reader that missed a figure or made one up couldn't meet it.
part of mentions

// Two texts that pass the comparison have the same figures, and no time is in the other half of the
// day. Publishing needs every paragraph and every passage to pass it.
pub proof fn agreement_means_the_same_figures(welsh: Reader, english: Reader) {
  claim if welsh.find() returns in_welsh {
    if english.find() returns in_english {
      if are_the_same(in_welsh, in_english) {
        are_repeated(welsh, english) and are_repeated(english, welsh)
      }
    }
  }

  same_mentions_have_same_figures(welsh, welsh.find(), english, english.find())

  // The same argument holds the other way round.
  same_mentions_have_same_figures(english, english.find(), welsh, welsh.find())
}

// Whether each figure in `ours` is in `theirs` too, apart from those inside a listed name.
spec fn are_repeated(ours: Reader, theirs: Reader) -> Bool {
  opaque
  every at in 0..ours.words.size {
    if ours.has_own_figure(at) { is_repeated(ours, at, theirs) }
  }
}

spec fn is_repeated(ours: Reader, at: Int, theirs: Reader) -> Bool {
  word = ours.words.get(at) else return false
  (any other_at, other in theirs.words {
    is_same_figure(word, other) and ours.half_at(at) == theirs.half_at(other_at)
  })
    or any figure: Text {
      ours.is_part_of(at, figure)
        and any other_at in 0..theirs.words.size { theirs.is_part_of(other_at, figure) }
    }
}

// Whether the word is in a run of figures, none of them a time, that spell this number in order.
spec fn Reader.is_part_of(self, at: Int, figure: Str) -> Bool {
  opaque
  any start in 0..=at {
    any end in at + 1..=@words.size {
      @groups(start, end) == figure and every inside in start..end { @half_at(inside) is none }
    }
  }
}

spec fn Reader.groups(self, start: Int, end: Int) -> [u8] {
  decreases end

  last = @words.get(end - 1) else return []
  if end - 1 <= start { figure_of(last).bytes } else { @groups(start, end - 1) + "/" + last.key }
}

// The day in 05 Mai is the day in 5th May.
spec fn is_same_figure(one: Word, other: Word) -> Bool {
  figure_of(one) == figure_of(other)
    or one.key == other.key
    or (value_of(one) is some(day) and day <= 31 and value_of(other) == some(day))
}

spec fn figure_of(word: Word) -> Str { word.as_number()?.0 else "" }

spec fn value_of(word: Word) -> Int? { figure_of(word).parse_digits(10) }

spec fn Reader.has_own_figure(self, at: Int) -> Bool {
  @words.get(at) is some(word) and words.has_digit(word.key) and @is_outside_names(at)
}

spec fn Reader.is_outside_names(self, at: Int) -> Bool {
  every start in 0..@words.size {
    if @known.match_at(@words, start, @language) returns some(name) { at < start or name.end <= at }
  }
}

// The half of the day that's written after a figure, in the ways that README.md gives.
spec fn Reader.half_at(self, at: Int) -> HalfOfDay? {
  opaque
  word = try @words.get(at)
  (_, ending) = try word.as_number()
  if ending != "" { return @half_from(ending, at) }
  next = try @words.get(at + 1)
  letters = (try @text.slice(next.start, next.end)).lower_ascii()
  is_welsh_word = @language is :welsh and letters == "am" and word.end != next.start
  if next.gap.is_joining() and not is_welsh_word { @half_from(letters, at + 1) } else { none }
}

spec fn Reader.half_from(self, letters: Str, at: Int) -> HalfOfDay? {
  if letters.size != 1 { return half_named(letters) }
  (word, next) = (try @words.get(at), try @words.get(at + 1))
  if @text.slice(word.end, next.start) != some(".") { return none }
  half_named(letters.bytes + "." + next.key)
}

spec fn half_named(letters: [u8]) -> HalfOfDay? {
  if letters is "am" | "a.m" | "yb" | "y.b" { return :morning }
  if letters is "pm" | "p.m" | "yp" | "y.p" | "yh" | "y.h" { :after_noon } else { none }
}

// Whether the two languages give the same times, in the same order and as often.
pub spec fn have_times_in_step(pair: Pair, known: Lexicon) -> Bool {
  opaque
  Reader.new(pair.welsh, :welsh, known).timetable()
    == Reader.new(pair.english, :english, known).timetable()
}

spec fn Reader.timetable(self) -> List<Time> {
  range_list(0, @words.size).filter_map(at => @time_given(at))
}

spec fn Reader.time_given(self, at: Int) -> Time? {
  word = try @words.get(at)
  if word.starts_with_figure() and @half_at(at) is some(half) {
    return Time { figure: figure_of(word), half }
  }

  if calendar.has_clock_time(figure_of(word)) {
    Time { figure: figure_of(word), half: none }
  } else {
    none
  }
}

// Whether the word at `at` is a figure that this meaning states.
spec fn Reader.gives(self, at: Int, meaning: Meaning) -> Bool {
  word = @words.get(at) else return false
  match meaning {
    :number(figure, _) => @is_part_of(at, figure)
    :time(figure, half) => figure_of(word) == figure and @half_at(at) == some(half)
    :date(day, _, year) => @gives_day(at, day) or (year is some(figure) and @gives_year(at, figure))
    :month(_) | :weekday(_) | :place(_) => false
  }
}

spec fn Reader.gives_day(self, at: Int, day: Int) -> Bool {
  @words.get(at) is some(word)
    and value_of(word) == some(day)
    and day <= 31
    and @half_at(at) is none
}

spec fn Reader.gives_year(self, at: Int, year: Str) -> Bool {
  @words.get(at) is some(word) and word.key == year and @half_at(at) is none
}

// Whether each figure that the meaning states is in the text.
spec fn Reader.bears_out(self, meaning: Meaning) -> Bool {
  match meaning {
    :number(_, _) | :time(_, _) => any at in 0..@words.size { @gives(at, meaning) }
    :date(day, _, year) => (any at in 0..@words.size { @gives_day(at, day) })
      and if year is some(figure) {
        any at in 0..@words.size { @gives_year(at, figure) }
      }
    :month(_) | :weekday(_) | :place(_) => true
  }
}

// Whether a match that starts at `start` states each figure in its words, and no other.
spec fn Reader.is_faithful(self, start: Int, matched: Match) -> Bool {
  start < matched.end <= @words.size
    and (every meaning in matched.meanings { @bears_out(meaning) })
    and every at in start..matched.end {
      if @has_own_figure(at) { matched.meanings is [meaning] and @gives(at, meaning) }
    }
}

// Whether the mentions state each figure before the word at `end`, and none that isn't in the text.
spec fn Reader.is_read_as(self, found: [Mention], end: Int) -> Bool {
  (every mention in found {
    every meaning in mention.meanings { @bears_out(meaning) }
  })
    and every at in 0..end {
      if @has_own_figure(at) {
        any mention in found { mention.meanings is [meaning] and @gives(at, meaning) }
      }
    }
}

spec fn Reader.is_all_read_as(self, found: [Mention]) -> Bool {
  opaque
  @is_read_as(found, @words.size)
}

proof fn same_mentions_have_same_figures(
  ours: Reader,
  our_mentions: [Mention],
  theirs: Reader,
  their_mentions: [Mention],
) {
  require ours.is_all_read_as(our_mentions), theirs.is_all_read_as(their_mentions)

  claim if every mention in our_mentions { is_among(mention, their_mentions) } {
    are_repeated(ours, theirs)
  }

  if not every mention in our_mentions { is_among(mention, their_mentions) } { return }
  prove every mention in our_mentions {
    if mention.meanings is [meaning] { theirs.bears_out(meaning) }
  }
}
