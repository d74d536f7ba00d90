// Compares whole approved notices with a plain model, which shares no code with the program.
import time { Date }
import ./approval
import ./bilingual { Pair }
import ./draft { Draft }
import ./samples { Day, date_of, reviewed, sample_tables }
import ./short_notice

// Each place in English, in Welsh, and after the Welsh words ar, yn and a.
table Place | english: Str | welsh: Str  | after_ar: Str | after_yn: Str    | after_a: Str {
  abergele  | "Abergele"   | "Abergele"  | "ar Abergele" | "yn Abergele"    | "ac Abergele"
  bala      | "Bala"       | "y Bala"    | "ar y Bala"   | "yn y Bala"      | "a'r Bala"
  cardiff   | "Cardiff"    | "Caerdydd"  | "ar Gaerdydd" | "yng Nghaerdydd" | "a Chaerdydd"
  glanrafon | "Glanrafon"  | "Glanrafon" | "ar Lanrafon" | "yng Nglanrafon" | "a Glanrafon"
  llanrwst  | "Llanrwst"   | "Llanrwst"  | "ar Lanrwst"  | "yn Llanrwst"    | "a Llanrwst"
  pwllheli  | "Pwllheli"   | "Pwllheli"  | "ar Bwllheli" | "ym Mhwllheli"   | "a Phwllheli"
  tesco     | "Tesco"      | "Tesco"     | "ar Tesco"    | "yn Tesco"       | "a Tesco"
}

type Route = List<Place> where 1 <= it.size <= 5
type Routes = List<Route> where it.size <= 4
type Hour = Int where 0 <= it <= 23
type Minute = Int where 0 <= it <= 59

data Closure {
  number: u16,
  streets: Route,
  town: Place,
  days: (Day, Day),
  hours: ((Hour, Minute), (Hour, Minute))?,
  diversions: Routes,
  phone: u32?,
  has_reason: Bool,
  has_access: Bool,
  has_other: Bool,
}

fn Closure.first_day(self) -> Date { date_of(min(@days.0, @days.1)) }

fn Closure.last_day(self) -> Date { date_of(max(@days.0, @days.1)) }

// A street can't be closed twice, though a diversion may repeat one.
fn Closure.with_each_street_once(self) -> Closure {
  Closure { ..self, streets: Set.of(@streets).keys() }
}

fn clock(at: (Hour, Minute)) -> Text { "{at.0.zero_pad(2)}:{at.1.zero_pad(2)}" }

fn Closure.typed(self) -> Draft {
  last = @last_day()
  var draft = Draft {
    reference: " T{@number} ",
    streets: @streets.map(place => place.english).join(", "),
    town: @town.welsh,
    start_date: "{@first_day()}",
    end_date: "{last.day}/{last.month}/{last.year.zero_pad(4)}",
    diversions: @diversions.map(route => route.map(place => place.welsh).join(",")).join("\n\n"),
  }

  if @hours is some((from, until)) {
    (draft.start_time, draft.end_time) = (clock(from), clock(until))
  }

  if @phone is some(phone) { draft.phone = "0{phone}" }
  if @has_reason { draft.reason = reviewed("Nwy.", "Gas.") }
  if @has_access { draft.access = reviewed("Ar droed.\n", " On foot.") }
  if @has_other { draft.other = reviewed("Dim bysiau.", "No buses.") }
  draft
}

fn english_list(route: Route) -> Text {
  var text: Text = route[0].english
  for at in 1..route.size {
    text.add(if at == route.size - 1 { " and " } else { ", " })
    text.add(route[at].english)
  }

  text
}

// All but the first place, whose form depends on the word before it.
fn rest_of_welsh_list(route: Route) -> Text {
  var text = ""
  for at in 1..route.size {
    text.add(if at == route.size - 1 { " {route[at].after_a}" } else { ", {route[at].welsh}" })
  }

  text
}

fn nth(names: Str, number: Int) -> Str { names.words().list()[number - 1] }

fn english_date(date: Date) -> Text {
  weekday = nth("Monday Tuesday Wednesday Thursday Friday Saturday Sunday", date.weekday())
  months = "January February March April May June July August September October November December"
  "{weekday} {date.day} {nth(months, date.month)} {date.year}"
}

fn welsh_date(date: Date) -> Text {
  weekday = nth("Llun Mawrth Mercher Iau Gwener Sadwrn Sul", date.weekday())
  months = "Ionawr Chwefror Mawrth Ebrill Mai Mehefin Gorffennaf Awst Medi Hydref Tachwedd Rhagfyr"
  "ddydd {weekday} {date.day} {nth(months, date.month)} {date.year}"
}

fn Closure.english(self) -> Text {
  var text = "TEMPORARY ROAD CLOSURE\n\nReference: T{@number}\n"
  text.add("\nNotice is given under section 14 of the Road Traffic Regulation Act 1984 that no ")
  text.add("vehicle may travel on {english_list(@streets)} in {@town.english}.\n")
  text.add("\nThe closure runs from {english_date(@first_day())} to {english_date(@last_day())}.\n")
  if @hours is some((from, until)) {
    text.add("\nIt applies from {clock(from)} to {clock(until)} each day.\n")
  }

  if @has_reason { text.add("\nReason: Gas.\n") }
  for route in @diversions {
    text.add("\nTraffic will be diverted via {english_list(route)}.\n")
  }

  if @has_access { text.add("\nAccess: On foot.\n") }
  if @has_other { text.add("\nNo buses.\n") }
  if @phone is some(phone) { text.add("\nFor more information, call 0{phone}.\n") }
  text
}

fn Closure.welsh(self) -> Text {
  var text = "CAU FFORDD DROS DRO\n\nCyfeirnod: T{@number}\n"
  text.add("\nRhoddir hysbysiad o dan adran 14 o Ddeddf Rheoleiddio Traffig Ffyrdd 1984 na chaiff ")
  text.add("unrhyw gerbyd deithio {@streets[0].after_ar}{rest_of_welsh_list(@streets)} ")
  text.add("{@town.after_yn}.\n")
  text.add("\nBydd y cyfnod cau yn para o {welsh_date(@first_day())} ")
  text.add("tan {welsh_date(@last_day())}.\n")
  if @hours is some((from, until)) {
    text.add("\nBydd mewn grym o {clock(from)} tan {clock(until)} bob dydd.\n")
  }

  if @has_reason { text.add("\nRheswm: Nwy.\n") }
  for route in @diversions {
    text.add(
      "\nCaiff traffig ei ddargyfeirio ar hyd {route[0].welsh}{rest_of_welsh_list(route)}.\n"
    )
  }

  if @has_access { text.add("\nMynediad: Ar droed.\n") }
  if @has_other { text.add("\nDim bysiau.\n") }
  if @phone is some(phone) { text.add("\nAm ragor o wybodaeth, ffoniwch 0{phone}.\n") }
  text
}

test "any closure is approved, and each notice is just what the model writes" (drawn: Closure) {
  closure = drawn.with_each_street_once()
  if closure != drawn {
    expect approval.approve(drawn.typed(), sample_tables()) is none
  }

  approved = approval.approve(closure.typed(), sample_tables()) else panic("it was refused")
  expect approved.notice(:welsh) == closure.welsh()
  expect approved.notice(:english) == closure.english()
}

// The short notices with the first `count` streets. The first follows a colon, so it's as listed.
fn Closure.short_with(self, reference: Str, count: Int) -> Pair {
  first = @streets[0].welsh.replace("y Bala", "Y Bala")
  var welsh = first + rest_of_welsh_list(@streets), english = english_list(@streets)
  if count < @streets.size {
    welsh = first + @streets[1..count].map(place => ", {place.welsh}").join("") + " a ffyrdd eraill"
    english = @streets[..count].map(place => place.english).join(", ") + " and other roads"
  }

  Pair {
    welsh: "Cau ffordd {reference}: {welsh} {@town.after_yn}, "
      + "o {welsh_date(@first_day())} tan {welsh_date(@last_day())}.",
    english: "Road closure {reference}: {english} in {@town.english}, "
      + "from {english_date(@first_day())} to {english_date(@last_day())}.",
  }
}

fn Closure.short(self, reference: Str) -> Pair? {
  for count in reverse 1..@streets.size + 1 {
    text = @short_with(reference, count)
    if text.welsh.char_count() <= 160 and text.english.char_count() <= 160 { return text }
  }

  none
}

// The reference grows until no short notice fits, so each street is seen to go.
test "the short notices are just what the model writes" (drawn: Closure) {
  closure = drawn.with_each_street_once()
  tables = sample_tables()
  for size in 1..=90 {
    reference = "T".repeat(size)
    expect short_notice.write(Draft { ..closure.typed(), reference }, tables)?.text
      == closure.short(reference)
  }
}
