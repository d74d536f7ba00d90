import server/scenarios { read_file }
import ./main {
  close_form, in_office, notices, open_closure, open_form, press, saved_draft, saved_sheet, screen,
}
import ./samples { plain_draft, sample_tables }
import /test/keyboard { publish_keys }

fn entry(draft: Draft, fact: Fact) -> Entry { read(draft, fact, sample_tables().places) }

const bala = Pair { welsh: "Y Bala", english: "Bala" }
const bangor = Pair { welsh: "Bangor", english: "Bangor" }

test "a blank fact is refused only if it's required" {
  expect entry(Draft { town: " " }, :town) == :refused([:required])
  expect entry(Draft { streets: " , " }, :streets) == :refused([:required])
  expect entry(Draft {}, each(Fact.phone, Fact.diversions, Fact.end_time)) == :unused
}

test "each line of the diversions is a route" {
  expect entry(Draft { diversions: "bala, Bangor,\n\nY Bala\n" }, :diversions)
    == :filled([:places([bala, bangor]), :places([bala])])
}

test "every place that can't be used is reported" {
  expect entry(Draft { streets: "Pool Street, Bala, Church Street" }, :streets)
    is :refused([:unlisted("Pool Street"), :ambiguous(_)])
  expect entry(Draft { town: "Bala, Bangor" }, :town) == :refused([:not_one_place])
}

test "a closure can last one day, but can't end before it starts" {
  expect entry(Draft { start_date: "5/4/2027", end_date: "2027-04-05" }, :end_date) is :filled(_)
  expect entry(Draft { start_date: " 5/4/2027", end_date: "4/4/2027" }, :end_date)
    == :refused([:ends_before_start])
}

test "the hours need both ends, and may run overnight" {
  expect entry(Draft { start_time: "22:00" }, :end_time) == :refused([:needs_both_times])
  expect entry(Draft { start_time: "22:00", end_time: "6:00" }, :end_time) is :filled(_)
}

test "a date is taken exactly when its year is from 1900 to 2099" {
  (fact, listed) = (each(Fact.start_date, Fact.end_date), sample_tables().places)
  for year in 0..=9999 {
    for typed in ["1/1/{year.zero_pad(4)}", "{year.zero_pad(4)}-12-31"] {
      var draft = Draft {}
      draft.fact(fact) = typed
      expect (read(draft, fact, listed) is :filled(_)) == (1900 <= year <= 2099)
    }
  }
}

// Ways to type a street, and which street each is.
table Typed | text: Str                        | street: Str {
  love_lane | "Love Lane"                      | "Love Lane / Lôn Cariadon"
  in_welsh  | "lôn  CARIADON"                  | "Love Lane / Lôn Cariadon"
  church    | "Stryd yr Eglwys"                | "Church Street / Stryd yr Eglwys"
  other     | "Heol yr Eglwys"                 | "Church Street / Heol yr Eglwys"
  in_full   | "Church Street / Heol yr Eglwys" | "Church Street / Heol yr Eglwys"
  glanrafon | "Glanrafon"                      | "Glanrafon / Glanrafon"
}

test "just the streets that are given again are named, each of them once" (
  first: Typed,
  others: List<Typed>,
  has_new_street: Bool,
) {
  all = [first] + others
  typed = all.map(each => each.text).join(", ") + if has_new_street { ", Pool Street" } else { "" }
  draft = Draft { streets: typed, diversions: typed }
  repeated = Set.of(all.map(each => "{each.street}"))
    .keys()
    .filter(street => all.count(each => each.street == street) > 1)
  new: List<Text> = if has_new_street { [Fault.unlisted("Pool Street").describe()] } else { [] }
  expect reasons(draft, :diversions) == new
  expect reasons(draft, :streets).sorted()
    == (new + repeated.map(street => "gives '{street}' more than once")).sorted()
}

fn reasons(draft: Draft, fact: Fact) -> List<Text> {
  :refused(faults) = entry(draft, fact) else return []
  faults.map(fault => fault.describe())
}

// The draft has to open whole, show the reason on Facts and on To do, and publish nothing.
fn expect_refused(saved: Draft, typed: Str, reason: Str) {
  form = open_closure(saved)
  press(form, "", reason)
  expect screen(form).contains(typed)
  press(form, publish_keys, "Before publishing")
  expect screen(form).contains(reason) and saved_sheet() == []
  close_form(form)
  expect notices(1) == [] and saved_draft() == saved
  expect read_file("closure/for-translator.txt") is some(list) and list.contains("Nothing needs")
}

test "a year outside 1900 to 2099 blocks publication" with scenarios {
  in_office(() => {
    (fact, typed) = each<(Fact, Text)>(
      (:start_date, "5/4/0227"),
      (:start_date, "0027-04-05"),
      (:start_date, "31/12/1899"),
      (:end_date, "1/1/2100"),
      (:end_date, "9/4/0227"),
    )

    var saved = plain_draft()
    saved.fact(fact) = typed
    expect_refused(saved, typed, "has a year outside 1900 to 2099")
  })
}

test "a closure may run from 1900 to 2099" with scenarios {
  in_office(() => {
    press(open_form(), "T1\rLove Lane\rBangor\r1/1/1900\r31/12/2099{publish_keys}", "in issue-1")
    expect notices(1)[1].contains("from Monday 1 January 1900 to Thursday 31 December 2099")
  })
}

test "a street that's given twice blocks publication" with scenarios {
  in_office(() => {
    streets = each("Love Lane, Lôn Cariadon", "Love Lane, High Street, love lane")
    saved = Draft { ..plain_draft(), streets }
    expect_refused(saved, streets, "gives 'Love Lane / Lôn Cariadon' more than once")
  })
}

test "two streets may share a name, and a diversion may repeat one" with scenarios {
  in_office(() => {
    form = open_closure(Draft {
      ..plain_draft(),
      streets: "Stryd yr Eglwys, Heol yr Eglwys",
      diversions: "High Street, Garth Hill, High Street",
    })

    press(form, publish_keys, "in issue-1")
    expect notices(1)[1].contains("on Church Street and Church Street in")
    expect notices(1)[1].contains("via High Street, Garth Hill and High Street.")
  })
}
