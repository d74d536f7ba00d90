import server/scenarios { write_file }
import ./app { App }
import ./approval
import ./main {
  in_office, notices, open_closure, open_form, plain_facts, press, short_notices, write_reply,
}
import ./samples {
  english_dates, plain_draft, plain_short_notices, reviewed, sample_draft, sample_tables,
  tables_with, welsh_dates,
}
import ./view { Form, shows_in_order }
import /test/keyboard {
  backspace, end_key, facts_key, notices_key, publish_keys, reply_keys, review, text_key,
}

fn text_of(draft: Draft) -> Pair? { write(draft, sample_tables())?.text }

test "a short notice has the streets, the town and the dates" {
  expect text_of(plain_draft()) == Pair {
    welsh: "Cau ffordd T1: Lôn Cariadon ym Mangor, {welsh_dates}",
    english: "Road closure T1: Love Lane in Bangor, {english_dates}",
  }
}

test "a short notice has no hours, diversions, phone or free text" {
  draft = Draft {
    ..plain_draft(),
    start_time: "20:00",
    end_time: "06:00",
    diversions: "High Street",
    phone: "01248 123456",
    reason: reviewed("Gwaith nwy.", "Gas works."),
  }

  expect text_of(draft) == text_of(plain_draft())
}

test "names change in a short notice as they do in the full notices" {
  draft = Draft { ..plain_draft(), streets: "Mill Close, the A5, Park Terrace", town: "Cardiff" }
  expect text_of(draft)?.welsh
    == "Cau ffordd T1: Clos y Felin, yr A5 a Theras y Parc yng Nghaerdydd, {welsh_dates}"
}

// With Love Lane alone, the Welsh has 95 characters besides the reference, and the English has 84.
test "an accented letter counts as one character, and ll as two" {
  (ending, count) = each(("1", 1), ("ô", 1), ("o\u{302}", 1), ("n\u{308}", 1), ("ll", 2))
  reference = "T".repeat(65 - count) + ending
  expect text_of(Draft { ..plain_draft(), reference })?.welsh
    == "Cau ffordd {reference}: Lôn Cariadon ym Mangor, {welsh_dates}"
  expect text_of(Draft { ..plain_draft(), reference: "T{reference}" }) is none
}

test "a short notice is one line, even if a saved reference has two" {
  expect text_of(Draft { ..plain_draft(), reference: "T1\nB" })
    == text_of(Draft { ..plain_draft(), reference: "T1 B" })
}

test "an empty draft's short notice shows what's required" {
  expect text_of(Draft {})?.english
    == "Road closure [Reference]: [Streets] in [Town], from [First day] to [Last day]."
}

test "a short notice leaves off streets from the end" {
  streets =
    "Castle Square, Love Lane, High Street, Garth Hill, Glanrafon, Menai Avenue, Holyhead Road"
  expect text_of(Draft { ..plain_draft(), streets }) == Pair {
    welsh: "Cau ffordd T1: Y Maes, Lôn Cariadon, y Stryd Fawr, Allt Garth, Glanrafon "
      + "a ffyrdd eraill ym Mangor, {welsh_dates}",
    english: "Road closure T1: Castle Square, Love Lane, High Street, Garth Hill, Glanrafon "
      + "and other roads in Bangor, {english_dates}",
  }
}

test "a last street that's shorter than the words for other roads is kept while it fits" {
  draft = Draft { ..plain_draft(), reference: "T".repeat(57), streets: "Love Lane, Tesco" }
  expect text_of(draft) is some(text) and text.welsh.contains("Lôn Cariadon a Tesco ym")
  expect text_of(Draft { ..draft, reference: "T".repeat(58) }) is none
}

// A made-up street whose name has `size` letters in one language, and is Hir in the other.
fn with_long_name(language: Language, size: Int, streets: Str) -> Pair? {
  var name = Pair.same("Hir")
  name.side(language) = "H".repeat(size)
  tables = tables_with(:places, "{name.english},{name.welsh}")
  write(Draft { ..plain_draft(), streets }, tables)?.text
}

test "a street that's too long in one language is left off in both, and so is each one after it" {
  expect with_long_name(each(Language.all), 80, "Love Lane, Hir, Tesco") == Pair {
    welsh: "Cau ffordd T1: Lôn Cariadon a ffyrdd eraill ym Mangor, {welsh_dates}",
    english: "Road closure T1: Love Lane and other roads in Bangor, {english_dates}",
  }
}

test "there's no short notice in one language alone" {
  expect with_long_name(each(Language.all), 90, each("Hir", "Hir, Love Lane")) is none
}

test "the short notices are under the full ones" {
  var form = Form { app: App { draft: plain_draft(), page: :notices } }
  screen = form.press("")
  expect shows_in_order(screen, [
    "The closure runs",
    "Short notices",
    "Cau ffordd T1: Lôn Cariadon ym",
    "Road closure T1: Love Lane in Bangor,",
    "Mangor, o ddydd Llun 5 Ebrill 2027",
    "from Monday 5 April 2027 to Friday 9",
    "tan ddydd Gwener 9 Ebrill 2027.",
    "April 2027.",
  ])

  expect not screen.contains("too long")
  form.app.draft = sample_draft()
  expect shows_in_order(form.press(end_key), ["ffoniwch", "Cau ffordd 2027/014"])
}

test "if there's no short notice, the page says so wherever it's scrolled to" {
  draft = Draft { ..sample_draft(), reference: "T" + "1".repeat(99) }
  var form = Form { app: App { draft, page: :notices } }
  screen = form.press(each("", end_key))
  expect screen.contains("too long for a short notice") and screen.contains("Ready to publish")
  expect not screen.contains("Road closure")
}

test "an issue has the short notices beside the full ones" with scenarios {
  in_office(() => {
    press(open_form(), "{plain_facts}{publish_keys}", "in issue-1")
    expect notices(1).size == 2 and short_notices(1) == plain_short_notices
  })
}

test "the short notices leave out the other entries, but wait for a passage's review"
    with scenarios {
  in_office(() => {
    form = open_closure(Draft {
      ..plain_draft(),
      start_time: "20:00",
      end_time: "06:00",
      diversions: "High Street",
      phone: "01248 123456",
    })

    press(form, "{text_key}Nwy\tGas{publish_keys}", "Before publishing")
    expect notices(1) == [] and short_notices(1) == []
    press(form, "{text_key}{review}y{publish_keys}", "in issue-1")
    expect short_notices(1) == plain_short_notices
  })
}

test "the short notices have the translator's names, fixed or not" with scenarios {
  in_office(() => {
    streets = "Love Lane, Parker Street"
    form = open_closure(Draft { ..plain_draft(), streets, town: "Penygroes" })
    write_reply([
      "T1,place,Parker Street,Parker Street,Parker Street,Parker Street,yes",
      "T1,place,Penygroes,Penygroes,Penygroes,Pen-y-groes,",
    ])
    press(form, "{reply_keys}y{publish_keys}", "in issue-1")
    expect short_notices(1) == [
      "Cau ffordd T1: Lôn Cariadon a Parker Street ym Mhen-y-groes, {welsh_dates}\n",
      "Road closure T1: Love Lane and Parker Street in Penygroes, {english_dates}\n",
    ]
  })
}

test "the full notices keep the streets that the short ones leave off" with scenarios {
  in_office(() => {
    welsh = "Lôn Cariadon, y Stryd Fawr, Allt Garth, Glanrafon"
    english = "Castle Square, Love Lane, High Street, Garth Hill, Glanrafon"
    streets = "{english}, Menai Avenue, Holyhead Road"
    press(open_closure(Draft { ..plain_draft(), streets }), publish_keys, "in issue-1")
    expect short_notices(1) == [
      "Cau ffordd T1: Y Maes, {welsh} a ffyrdd eraill ym Mangor, {welsh_dates}\n",
      "Road closure T1: {english} and other roads in Bangor, {english_dates}\n",
    ]

    expect notices(1)[0].contains("ar y Maes, {welsh}, Rhodfa Menai a Ffordd Caergybi ym Mangor.")
    expect notices(1)[1].contains("on {english}, Menai Avenue and Holyhead Road in Bangor.")
  })
}

test "160 characters fit in a short notice, and 161 don't" with scenarios {
  in_office(() => {
    (reference, welsh_last, english_last) = each(
      ("T123456789", "Ffordd Caergybi", "Holyhead Road"),
      ("T1234567890", "ffyrdd eraill", "other roads"),
    )

    form = open_closure(Draft {
      ..plain_draft(),
      reference,
      streets: "Love Lane, High Street, Garth Hill, Menai Avenue, Holyhead Road",
      start_date: "6/9/2027",
      end_date: "10/9/2027",
    })

    press(form, publish_keys, "in issue-1")
    expect short_notices(1) == [
      "Cau ffordd {reference}: Lôn Cariadon, y Stryd Fawr, Allt Garth, Rhodfa Menai a {welsh_last} "
        + "ym Mangor, o ddydd Llun 6 Medi 2027 tan ddydd Gwener 10 Medi 2027.\n",
      "Road closure {reference}: Love Lane, High Street, Garth Hill, Menai Avenue and "
        + "{english_last} in Bangor, from Monday 6 September 2027 to Friday 10 September 2027.\n",
    ]
  })
}

test "if it's too long for a short notice, the full ones are published alone" with scenarios {
  in_office(() => {
    form = open_closure(Draft { ..plain_draft(), reference: "T" + "1".repeat(99) })
    press(form, notices_key, "too long for a short notice")
    press(form, publish_keys, "in issue-1")
    expect notices(1).size == 2 and short_notices(1) == []
  })
}

test "an issue from before there were short notices isn't added to" with scenarios {
  in_office(() => {
    earlier = approval.approve(plain_draft(), sample_tables()) else panic("it's ready")
    write_file("closure/issue-1/welsh.txt", earlier.notice(:welsh))
    write_file("closure/issue-1/english.txt", earlier.notice(:english))
    form = open_closure(plain_draft())
    press(form, publish_keys, "Nothing has changed since issue-1")
    expect short_notices(1) == [] and notices(2) == []

    press(form, "{facts_key}\t\t\t\t{backspace.repeat(8)}16/4/2027{publish_keys}", "in issue-2")
    expect short_notices(1) == [] and notices(2).size == 2
    expect short_notices(2) is [welsh, english]
      and welsh.ends_with("tan ddydd Gwener 16 Ebrill 2027.\n")
      and english.ends_with("to Friday 16 April 2027.\n")
  })
}
