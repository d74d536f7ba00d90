// Turns what the officer typed into values, each of which serves for both languages.
import time { Date, TimeOfDay }
import unicode
import ./bilingual { Pair, is_blank }
import ./calendar
import ./draft { Draft, Fact }
import ./places { Places }

pub type Value =
  | verbatim(Pair)  // It goes into the notices as it was typed.
  | date(Date)
  | time(TimeOfDay)
  | places(List<Pair>)

pub type Fault =
  | required
  | not_a_date
  | not_a_time
  | ends_before_start
  | needs_both_times
  | not_one_place
  | unlisted(Text)
  | ambiguous(List<Pair>)

// Only the diversions have more than one value, which is one for each route.
pub type Entry = unused | filled(List<Value>) | refused(List<Fault>)

pub fn read(given: Draft, fact: Fact, listed: Places) -> Entry {
  // Nothing that's required or was typed is passed over.
  claim if result is :unused { not fact.is_required and is_blank(given.fact(fact)) }

  if is_blank(given.fact(fact)) { return blank_entry(given, fact) }
  typed = unicode.trim(given.fact(fact))
  match fact {
    :reference | :phone => :filled([:verbatim(Pair.same(typed))])
    :streets => read_places([typed], listed)
    :town => if names_in(typed).size > 1 {
      :refused([:not_one_place])
    } else {
      read_places([typed], listed)
    }
    :diversions => read_places(typed.lines().filter(line => not is_blank(line)), listed)
    :start_date => read_date(typed, not_before: none)
    :end_date => read_date(typed, not_before: calendar.parse_date(unicode.trim(given.start_date)))
    :start_time | :end_time => read_time(typed)
  }
}

fn blank_entry(given: Draft, fact: Fact) -> Entry {
  if fact.is_required { return :refused([:required]) }
  has_a_time = not is_blank(given.start_time) or not is_blank(given.end_time)
  if fact is :start_time | :end_time and has_a_time {
    :refused([:needs_both_times])
  } else {
    :unused
  }
}

fn read_date(typed: Str, not_before: Date?) -> Entry {
  date = calendar.parse_date(typed) else return :refused([:not_a_date])
  if not_before is some(start) and date < start { return :refused([:ends_before_start]) }
  :filled([:date(date)])
}

fn read_time(typed: Str) -> Entry {
  at = calendar.parse_time(typed) else return :refused([:not_a_time])
  :filled([:time(at)])
}

fn names_in(line: Str) -> List<Str> {
  line.split(',').map(name => unicode.trim(name)).filter(name => not name.is_empty())
}

fn read_places(lines: [Str], listed: Places) -> Entry {
  var values = List<Value>(), faults = List<Fault>()
  for line in lines {
    var found = List<Pair>()
    names = names_in(line)
    if names.is_empty() { faults.push(:required) }
    for name in names {
      match listed.look_up(name) {
        :found(place) => found.push(place)
        :unlisted => faults.push(:unlisted(name))
        :ambiguous(choices) => faults.push(:ambiguous(choices))
      }
    }

    values.push(:places(found))
  }

  if faults.is_empty() { :filled(values) } else { :refused(faults) }
}

pub fn Fault.describe(self) -> Text {
  match self {
    :required => "needs to be filled in"
    :not_a_date => "isn't a date such as 5/4/2027"
    :not_a_time => "isn't a time such as 18:30"
    :ends_before_start => "is before the first day"
    :needs_both_times => "needs to be filled in, as the other time is"
    :not_one_place => "takes just one place"
    :unlisted(name) => "'{name}' isn't in the list of places, so it needs a translator"
    :ambiguous(choices) =>
      "could be {choices.map(place => "'{places.full_name(place)}'").join(" or ")}"
  }
}
