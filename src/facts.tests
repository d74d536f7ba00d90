import ./samples { sample_tables }

fn entry(given: Draft, fact: Fact) -> Entry { read(given, fact, sample_tables().places) }

const bala = Pair { welsh: "Y Bala", english: "Bala" }
const bangor = Pair { welsh: "Bangor", english: "Bangor" }

test "a blank fact is refused only if it's required" {
  expect entry(Draft { town: " " }, :town) == :refused([:required])
  expect entry(Draft { streets: " , " }, :streets) == :refused([:required])
  expect entry(Draft {}, each(Fact.phone, Fact.diversions, Fact.end_time)) == :unused
}

test "each line of the diversions is a route" {
  expect entry(Draft { diversions: "bala, Bangor,\n\nY Bala\n" }, :diversions)
    == :filled([:places([bala, bangor]), :places([bala])])
}

test "every place that can't be used is reported" {
  expect entry(Draft { streets: "Pool Street, Bala, Church Street" }, :streets)
    is :refused([:unlisted("Pool Street"), :ambiguous(_)])
  expect entry(Draft { town: "Bala, Bangor" }, :town) == :refused([:not_one_place])
}

test "a closure can last one day, but can't end before it starts" {
  expect entry(Draft { start_date: "5/4/2027", end_date: "2027-04-05" }, :end_date) is :filled(_)
  expect entry(Draft { start_date: " 5/4/2027", end_date: "4/4/2027" }, :end_date)
    == :refused([:ends_before_start])
}

test "the hours need both ends, and may run overnight" {
  expect entry(Draft { start_time: "22:00" }, :end_time) == :refused([:needs_both_times])
  expect entry(Draft { start_time: "22:00", end_time: "6:00" }, :end_time) is :filled(_)
}

test "a date is taken exactly when its year is from 1900 to 2099" {
  (fact, listed) = (each(Fact.start_date, Fact.end_date), sample_tables().places)
  for year in 0..=9999 {
    for typed in ["1/1/{year.zero_pad(4)}", "{year.zero_pad(4)}-12-31"] {
      var given = Draft {}
      given.fact(fact) = typed
      expect (read(given, fact, listed) is :filled(_)) == (1900 <= year <= 2099)
    }
  }
}

// Ways to type a street, and which street each is.
table Typed | text: Str                        | street: Str {
  love_lane | "Love Lane"                      | "Love Lane / Lôn Cariadon"
  in_welsh  | "lôn  CARIADON"                  | "Love Lane / Lôn Cariadon"
  church    | "Stryd yr Eglwys"                | "Church Street / Stryd yr Eglwys"
  other     | "Heol yr Eglwys"                 | "Church Street / Heol yr Eglwys"
  in_full   | "Church Street / Heol yr Eglwys" | "Church Street / Heol yr Eglwys"
  glanrafon | "Glanrafon"                      | "Glanrafon / Glanrafon"
}

test "just the streets that are given again are named, each of them once" (
  first: Typed,
  others: List<Typed>,
  has_new_street: Bool,
) {
  all = [first] + others
  typed = all.map(each => each.text).join(", ") + if has_new_street { ", Pool Street" } else { "" }
  given = Draft { streets: typed, diversions: typed }
  repeated = Set.of(all.map(each => "{each.street}"))
    .keys()
    .filter(street => all.count(each => each.street == street) > 1)
  new: List<Text> = if has_new_street { [Fault.unlisted("Pool Street").describe()] } else { [] }
  expect reasons(given, :diversions) == new
  expect reasons(given, :streets).sorted()
    == (new + repeated.map(street => "gives '{street}' more than once")).sorted()
}

fn reasons(given: Draft, fact: Fact) -> List<Text> {
  :refused(faults) = entry(given, fact) else return []
  faults.map(fault => fault.describe())
}
