// Dates and times, as officers type them and as notices give them.
import time { Date, TimeOfDay }
import unicode
import ./bilingual { Language, Pair }

pub const months = [
  Pair { welsh: "Ionawr", english: "January" },
  Pair { welsh: "Chwefror", english: "February" },
  Pair { welsh: "Mawrth", english: "March" },
  Pair { welsh: "Ebrill", english: "April" },
  Pair { welsh: "Mai", english: "May" },
  Pair { welsh: "Mehefin", english: "June" },
  Pair { welsh: "Gorffennaf", english: "July" },
  Pair { welsh: "Awst", english: "August" },
  Pair { welsh: "Medi", english: "September" },
  Pair { welsh: "Hydref", english: "October" },
  Pair { welsh: "Tachwedd", english: "November" },
  Pair { welsh: "Rhagfyr", english: "December" },
]

pub const weekdays = [
  Pair { welsh: "dydd Llun", english: "Monday" },
  Pair { welsh: "dydd Mawrth", english: "Tuesday" },
  Pair { welsh: "dydd Mercher", english: "Wednesday" },
  Pair { welsh: "dydd Iau", english: "Thursday" },
  Pair { welsh: "dydd Gwener", english: "Friday" },
  Pair { welsh: "dydd Sadwrn", english: "Saturday" },
  Pair { welsh: "dydd Sul", english: "Sunday" },
]

// Each is a weekday in one language alone, since Sad is an English word and Mon a Welsh name.
pub table short_weekday(key: Str) -> (Language, Int)? {
  "mon"                      => (:english, 1)
  "tue" or "tues"            => (:english, 2)
  "wed"                      => (:english, 3)
  "thu" or "thur" or "thurs" => (:english, 4)
  "fri"                      => (:english, 5)
  "sat"                      => (:english, 6)
  "sun"                      => (:english, 7)
  "mer"                      => (:welsh, 3)
  "gwe"                      => (:welsh, 5)
  "sad"                      => (:welsh, 6)
  _                          => none
}

pub spec fn spells_date(typed: Str, date: Date) -> Bool {
  [day, month, year] = typed.parts('/') else return Date.parse(typed) == some(date)
  spells(day, date.day) and spells(month, date.month) and spells(year, date.year)
}

pub spec fn spells_time(typed: Str, at: TimeOfDay) -> Bool {
  typed.parts(':') is [hour, minute] and spells(hour, at.hour) and spells(minute, at.minute)
}

spec fn spells(digits: [u8], number: Int) -> Bool { digits.parse_digits(10) == some(number) }

// Reads 5/4/2027, with the day first, or 2027-04-05. A short year would be a guess, so it's
// refused.
pub fn parse_date(typed: Str) -> Date? {
  claim if result is some(date) { spells_date(typed, date) }

  [day, month, year] = typed.split('/').list() else return Date.parse(typed)
  if year.size != 4 { return none }
  Date.of(try year.parse_digits(10), try month.parse_digits(10), try day.parse_digits(10))
}

// Reads 9:30 or 09:30, on the 24-hour clock.
pub fn parse_time(typed: Str) -> TimeOfDay? {
  claim if result is some(at) { spells_time(typed, at) }

  [hour, minute] = typed.split(':').list() else return none
  if minute.size != 2 { return none }
  TimeOfDay.of(try hour.parse_digits(10), try minute.parse_digits(10), 0)
}

// Whether a figure in free text is a time with a colon, or has one in it, as 20:00/06:00 does.
pub fn has_clock_time(figure: Str) -> Bool {
  (before, some(after)) = figure.cut(':') else return false
  (_, hour) = unicode.split_suffix_where(before, char => char.is_digit())
  (minute, _) = unicode.split_prefix_where(after, char => char.is_digit())
  parse_time("{hour}:{minute}") is not none or (hour == "24" and minute == "00")
}

pub fn date_text(date: Date, language: Language) -> Text {
  claim result.ends_with(" {date.day} {months[date.month - 1].side(language)} {date.year}")

  weekday = weekdays[date.weekday() - 1].side(language)
  "{weekday} {date.day} {months[date.month - 1].side(language)} {date.year}"
}

pub fn time_text(at: TimeOfDay) -> Text {
  claim spells_time(result, at)

  "{at.hour.zero_pad(2)}:{at.minute.zero_pad(2)}"
}

test "a date is read with its day first, and written in both languages" {
  date = parse_date(each("5/4/2027", "05/04/2027", "2027-04-05")) else panic("that's a date")
  expect date_text(date, :english) == "Monday 5 April 2027"
  expect date_text(date, :welsh) == "dydd Llun 5 Ebrill 2027"
}

test "each month and each weekday has its own name in both languages" {
  (typed, welsh, english) = each(
    ("4/1/2027", "dydd Llun 4 Ionawr 2027", "Monday 4 January 2027"),
    ("29/2/2028", "dydd Mawrth 29 Chwefror 2028", "Tuesday 29 February 2028"),
    ("31/3/2027", "dydd Mercher 31 Mawrth 2027", "Wednesday 31 March 2027"),
    ("1/4/2027", "dydd Iau 1 Ebrill 2027", "Thursday 1 April 2027"),
    ("7/5/2027", "dydd Gwener 7 Mai 2027", "Friday 7 May 2027"),
    ("5/6/2027", "dydd Sadwrn 5 Mehefin 2027", "Saturday 5 June 2027"),
    ("4/7/2027", "dydd Sul 4 Gorffennaf 2027", "Sunday 4 July 2027"),
    ("2/8/2027", "dydd Llun 2 Awst 2027", "Monday 2 August 2027"),
    ("1/9/2027", "dydd Mercher 1 Medi 2027", "Wednesday 1 September 2027"),
    ("1/10/2027", "dydd Gwener 1 Hydref 2027", "Friday 1 October 2027"),
    ("1/11/2027", "dydd Llun 1 Tachwedd 2027", "Monday 1 November 2027"),
    ("31/12/9999", "dydd Gwener 31 Rhagfyr 9999", "Friday 31 December 9999"),
  )
  date = parse_date(typed) else panic("that's a date")
  expect date_text(date, :welsh) == welsh and date_text(date, :english) == english
}

test "a date that doesn't exist, or is cut short, is refused" {
  expect parse_date(each("29/2/2027", "5/13/2027", "5/4/27", "5/4", "-5/4/2027", "")) is none
}

test "a time is on the 24-hour clock" {
  expect parse_time("9:05").map(at => time_text(at)) == "09:05"
  expect parse_time(each("24:00", "9:5", "9", "9:60", "9:00pm")) is none
}

test "a clock time is told from a scale or a ratio" {
  expect has_clock_time(each("6:00", "20:00", "24:00", "20:00:30", "20:00/06:00", "t20:00"))
  expect not has_clock_time(each("1:1250", "1:5", "50:50", "9:60", "9.30", "2000", ""))
}
