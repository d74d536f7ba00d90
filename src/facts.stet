// Turns what the officer typed into values, each of which serves for both languages.
import time { Date, TimeOfDay }
import unicode
import ./bilingual { Pair, is_blank }
import ./calendar
import ./draft { Draft, Fact }
import ./phone
import ./places { Places }

const first_year = 1900
const last_year = 2099

pub type Value =
  | verbatim(Pair)  // It goes into the notices as it was typed.
  | date(Date)
  | time(TimeOfDay)
  | places(List<Pair>)

pub type Fault =
  | required
  | not_a_date
  | unlikely_year
  | not_a_time
  | ends_before_start
  | needs_both_times
  | not_one_place
  | has_words
  | unlisted(Text)
  | ambiguous(List<Pair>)
  | repeated(Pair)

// Only the diversions have more than one value, which is one for each route.
pub type Entry = unused | filled(List<Value>) | refused(List<Fault>)

// Whether `values` are just what was typed in this fact's own box.
pub spec fn are_as_typed(values: [Value], draft: Draft, fact: Fact, listed: Places) -> Bool {
  opaque
  match fact {
    :reference => values is [value] and is_text(value, draft.reference)
    :streets => values is [value] and is_route(value, unicode.trim(draft.streets), listed)
    :town => values is [value] and is_route(value, unicode.trim(draft.town), listed)
    :start_date =>
      values is [:date(day)] and calendar.spells_date(unicode.trim(draft.start_date), day)
    :end_date => values is [:date(day)] and calendar.spells_date(unicode.trim(draft.end_date), day)
    :start_time =>
      values is [:time(at)] and calendar.spells_time(unicode.trim(draft.start_time), at)
    :end_time => values is [:time(at)] and calendar.spells_time(unicode.trim(draft.end_time), at)
    :diversions => are_routes(
      values,
      unicode.trim(draft.diversions).lines().filter(line => not is_blank(line)),
      listed,
    )
    :phone => values is [value] and is_text(value, draft.phone)
  }
}

spec fn is_text(value: Value, typed: Str) -> Bool {
  value is :verbatim(text) and text.welsh == unicode.trim(typed) and text.english == text.welsh
}

spec fn are_routes(values: [Value], lines: [Str], listed: Places) -> Bool {
  values.size == lines.size and every index, line in lines { is_route(values[index], line, listed) }
}

// Whether the value has a place for each name between the commas, in the same order.
spec fn is_route(value: Value, line: Str, listed: Places) -> Bool {
  opaque
  names = line.split(',').list().map(name => unicode.trim(name)).filter(name => name != "")
  value is :places(found) and not found.is_empty() and are_named(found, names, listed)
}

spec fn are_named(found: [Pair], names: [Str], listed: Places) -> Bool {
  found.size == names.size
    and every index, name in names { listed.look_up(name) == :found(found[index]) }
}

spec fn are_different(found: [Pair]) -> Bool {
  every later in 0..found.size {
    every earlier in 0..later { found[earlier] != found[later] }
  }
}

pub fn read(draft: Draft, fact: Fact, listed: Places) -> Entry {
  claim if result is :filled(values) {
    not is_blank(draft.fact(fact)) and are_as_typed(values, draft, fact, listed)
  }

  // No street is closed twice.
  claim if fact is :streets and result is :filled([:places(streets)]) { are_different(streets) }

  // No date is used unless its year is from 1900 to 2099.
  claim if result is :filled(values) {
    every value in values {
      if value is :date(day) { 1900 <= day.year <= 2099 }
    }
  }

  // A closure never ends before it starts.
  claim if fact is :end_date and result is :filled([:date(last)]) {
    if calendar.parse_date(unicode.trim(draft.start_date)) is some(first) { first <= last }
  }

  // Nothing that's required or was typed is passed over.
  claim if result is :unused { not fact.is_required and is_blank(draft.fact(fact)) }

  if is_blank(draft.fact(fact)) { return blank_entry(draft, fact) }
  typed = unicode.trim(draft.fact(fact))
  match fact {
    :phone if phone.has_words(typed) => :refused([:has_words])
    :reference | :phone => :filled([:verbatim(Pair.same(typed))])
    :streets => read_streets(typed, listed)
    :town => if names_in(typed).size > 1 {
      :refused([:not_one_place])
    } else {
      read_places([typed], listed)
    }
    :diversions => read_places(typed.lines().filter(line => not is_blank(line)), listed)
    :start_date => read_date(typed, not_before: none)
    :end_date => read_date(typed, not_before: calendar.parse_date(unicode.trim(draft.start_date)))
    :start_time | :end_time => read_time(typed)
  }
}

fn blank_entry(draft: Draft, fact: Fact) -> Entry {
  if fact.is_required { return :refused([:required]) }
  has_a_time = not is_blank(draft.start_time) or not is_blank(draft.end_time)
  if fact is :start_time | :end_time and has_a_time {
    :refused([:needs_both_times])
  } else {
    :unused
  }
}

fn read_date(typed: Str, not_before: Date?) -> Entry {
  date = calendar.parse_date(typed) else return :refused([:not_a_date])
  if not first_year <= date.year <= last_year { return :refused([:unlikely_year]) }
  if not_before is some(start) and date < start { return :refused([:ends_before_start]) }
  :filled([:date(date)])
}

fn read_time(typed: Str) -> Entry {
  at = calendar.parse_time(typed) else return :refused([:not_a_time])
  :filled([:time(at)])
}

fn names_in(line: Str) -> List<Str> {
  line.split(',').list().map(name => unicode.trim(name)).filter(name => not name.is_empty())
}

// The name of each place that the facts give, whether it's listed or not.
pub fn place_names(draft: Draft) -> List<Str> {
  names_in(draft.streets)
    + names_in(draft.town)
    + draft.diversions.lines().flat_map(line => names_in(line))
}

fn read_streets(line: Str, listed: Places) -> Entry {
  claim result is not :unused
  claim if result is :filled(values) {
    values is [:places(streets)] and is_route(values[0], line, listed) and are_different(streets)
  }

  var faults = List<Fault>()
  streets = read_route(line, listed, edit faults)
  for place in repeated(streets) { faults.push(:repeated(place)) }
  if faults.is_empty() { :filled([:places(streets)]) } else { :refused(faults) }
}

fn repeated(found: [Pair]) -> List<Pair> {
  claim if result.is_empty() { are_different(found) }

  var seen = Set<Pair>(), again = Set<Pair>()
  for at, place in found {
    invariant every earlier in found[..at] { seen.has(earlier) }
    invariant if again.is_empty() { are_different(found[..at]) }

    if seen.has(place) { again.add(place) } else { seen.add(place) }
  }

  again.keys()
}

fn read_places(lines: [Str], listed: Places) -> Entry {
  claim result is not :unused
  claim if result is :filled(values) { are_routes(values, lines, listed) }

  var values = List<Value>(), faults = List<Fault>()
  for line in lines { values.push(:places(read_route(line, listed, edit faults))) }

  if faults.is_empty() { :filled(values) } else { :refused(faults) }
}

fn read_route(line: Str, listed: Places, edit faults: List<Fault>) -> List<Pair> {
  claim if faults.is_empty() {
    (old faults).is_empty() and is_route(:places(result), line, listed)
  }

  var found = List<Pair>()
  names = names_in(line)
  if names.is_empty() { faults.push(:required) }
  for at, name in names {
    invariant if faults.is_empty() {
      (old faults).is_empty() and not names.is_empty() and are_named(found, names[..at], listed)
    }

    match listed.look_up(name) {
      :found(place) => found.push(place)
      :unlisted => faults.push(:unlisted(name))
      :ambiguous(choices) => faults.push(:ambiguous(choices))
    }
  }

  found
}

pub fn Fault.describe(self) -> Text {
  match self {
    :required => "needs to be filled in"
    :not_a_date => "isn't a date such as 5/4/2027"
    :unlikely_year => "has a year outside {first_year} to {last_year}"
    :not_a_time => "isn't a time such as 18:30"
    :ends_before_start => "is before the first day"
    :needs_both_times => "needs to be filled in, as the other time is"
    :not_one_place => "takes just one place"
    :has_words => "has letters, but words belong in Other information"
    :unlisted(name) => "'{name}' isn't in the list of places, so it needs a translator"
    :ambiguous(choices) =>
      "could be {choices.map(place => "'{places.full_name(place)}'").join(" or ")}"
    :repeated(place) => "gives '{places.full_name(place)}' more than once"
  }
}
