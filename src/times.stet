// Reads a time of day.
part of mentions

// A clock time such as 20:00 needn't name its half of the day.
pub data Time { figure: Text, half: HalfOfDay? }

// A figure and then its half of the day, as in 9am, 5 PM, 9.30 y.b. or 9p.m
pub fn Reader.time(self, at: Size) -> Match? {
  claim (result is none) == (@half_at(at) is none)
  claim if result is some(time) {
    time.meanings is [meaning]
      and @gives(at, meaning)
      and at < time.end <= @words.size
      and every inside in at + 1..time.end { not words.has_digit(@words[inside].key) }
  }

  (figure, ending) = try @words[at].as_number()
  var letters: Text = ending, end = at + 1
  if ending.is_empty() {
    next = try @words.get(end)
    if not next.gap.is_joining() { return none }
    letters = @text[next.start..next.end].lower_ascii()  // A key would make yr a y.

    // In Welsh, "am" by itself is a word, as in "rhif 9 am 2 ddiwrnod".
    if @language is :welsh and letters == "am" and next.gap.text != "" { return none }
    end += 1
  }

  if letters.size == 1 and end < @words.size and @words[end].gap.text == "." {
    letters.add(".{@words[end].key}")
    end += 1
  }

  Match { end, meanings: [:time(figure: figure, half: try half_of_day(letters))] }
}

table half_of_day(letters: Str) -> HalfOfDay? {
  "am" or "a.m" => :morning
  "yb" or "y.b" => :morning
  "pm" or "p.m" => :after_noon
  "yp" or "y.p" => :after_noon
  "yh" or "y.h" => :after_noon
  _             => none
}

// A name mustn't hide a time, so "Junction 9 pm" states both. A road number such as A5 isn't one.
fn Reader.times_in_name(self, start: Size, name: Match) -> List<Mention> {
  claim every mention in result { mention.meanings is [meaning] and @bears_out(meaning) }

  var found = List<Mention>()
  for at in start..name.end {
    if @words[at].starts_with_figure() and @time(at) is some(time) {
      found.push(@mention(at, time))
    }
  }

  found
}

pub fn Reader.times_in_order(self) -> List<Time> {
  claim result == @timetable()

  var found = List<Time>()
  for at, word in @words {
    invariant found == range_list(0, at).filter_map(earlier => @time_given(earlier))

    if word.starts_with_figure() and @time(at)?.meanings is some([:time(figure, half)]) {
      found.push(Time { figure, half })
    } else if word.as_number() is some((figure, _)) and calendar.has_clock_time(figure) {
      found.push(Time { figure, half: none })
    }
  }

  found
}
