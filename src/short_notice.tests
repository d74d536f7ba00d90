import ./samples { english_dates, plain_draft, reviewed, sample_tables, tables_with, welsh_dates }

fn text_of(given: Draft) -> Pair? { write(given, sample_tables())?.text }

test "a short notice has the streets, the town and the dates" {
  expect text_of(plain_draft()) == Pair {
    welsh: "Cau ffordd T1: Lôn Cariadon ym Mangor, {welsh_dates}",
    english: "Road closure T1: Love Lane in Bangor, {english_dates}",
  }
}

test "it has no hours, diversions, phone or free text" {
  given = Draft {
    ..plain_draft(),
    start_time: "20:00",
    end_time: "06:00",
    diversions: "High Street",
    phone: "01248 123456",
    reason: reviewed("Gwaith nwy.", "Gas works."),
  }

  expect text_of(given) == text_of(plain_draft())
}

test "names change as they do in the full notices" {
  given = Draft { ..plain_draft(), streets: "Mill Close, the A5, Park Terrace", town: "Cardiff" }
  expect text_of(given)?.welsh
    == "Cau ffordd T1: Clos y Felin, yr A5 a Theras y Parc yng Nghaerdydd, {welsh_dates}"
}

// With Love Lane alone, the Welsh has 95 characters besides the reference, and the English has 84.
test "an accented letter counts as one character, and ll as two" {
  (ending, count) = each(("1", 1), ("ô", 1), ("o\u{302}", 1), ("n\u{308}", 1), ("ll", 2))
  reference = "T".repeat(65 - count) + ending
  expect text_of(Draft { ..plain_draft(), reference })?.welsh
    == "Cau ffordd {reference}: Lôn Cariadon ym Mangor, {welsh_dates}"
  expect text_of(Draft { ..plain_draft(), reference: "T{reference}" }) is none
}

test "it's one line, even if a saved reference has two" {
  expect text_of(Draft { ..plain_draft(), reference: "T1\nB" })
    == text_of(Draft { ..plain_draft(), reference: "T1 B" })
}

test "an empty draft shows what's required" {
  expect text_of(Draft {})?.english
    == "Road closure [Reference]: [Streets] in [Town], from [First day] to [Last day]."
}

test "streets are left off from the end" {
  streets =
    "Castle Square, Love Lane, High Street, Garth Hill, Glanrafon, Menai Avenue, Holyhead Road"
  expect text_of(Draft { ..plain_draft(), streets }) == Pair {
    welsh: "Cau ffordd T1: Y Maes, Lôn Cariadon, y Stryd Fawr, Allt Garth, Glanrafon "
      + "a ffyrdd eraill ym Mangor, {welsh_dates}",
    english: "Road closure T1: Castle Square, Love Lane, High Street, Garth Hill, Glanrafon "
      + "and other roads in Bangor, {english_dates}",
  }
}

test "a last street that's shorter than the words for other roads is kept while it fits" {
  given = Draft { ..plain_draft(), reference: "T".repeat(57), streets: "Love Lane, Tesco" }
  expect text_of(given) is some(text) and text.welsh.contains("Lôn Cariadon a Tesco ym")
  expect text_of(Draft { ..given, reference: "T".repeat(58) }) is none
}

// A made-up street whose name has `size` letters in one language, and is Hir in the other.
fn with_long_name(language: Language, size: Int, streets: Str) -> Pair? {
  var name = Pair.same("Hir")
  name.side(language) = "H".repeat(size)
  supplied = tables_with(:places, "{name.english},{name.welsh}")
  write(Draft { ..plain_draft(), streets }, supplied)?.text
}

test "a street that's too long in one language is left off in both, and so is each one after it" {
  expect with_long_name(each(Language.all), 80, "Love Lane, Hir, Tesco") == Pair {
    welsh: "Cau ffordd T1: Lôn Cariadon a ffyrdd eraill ym Mangor, {welsh_dates}",
    english: "Road closure T1: Love Lane and other roads in Bangor, {english_dates}",
  }
}

test "there's no short notice in one language alone" {
  expect with_long_name(each(Language.all), 90, each("Hir", "Hir, Love Lane")) is none
}
