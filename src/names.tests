// Listed places, months and weekdays match their other names, and nothing else.
import ./approval { complaints }
import ./bilingual { Language, Pair }
import ./calendar
import ./comparison { compare, dividers, forms_of, is_accepted, mismatches, wraps }
import ./draft { Draft }
import ./lexicon { Lexicon }
import ./mentions { find }
import ./mismatch { describe }
import ./samples { reviewed, sample_draft, sample_tables, tables_with }
import ./words

test "each listed place matches its other name, and no other place's" {
  tables = sample_tables()
  for place in tables.places.all {
    for other in tables.places.all {
      pair = Pair { welsh: "Ger {place.welsh}.", english: "Near {other.english}." }
      expect mismatches(pair, tables.lexicon).size
        == if place.english == other.english { 0 } else { 2 }
    }
  }
}

test "Borth isn't Porth after a word that makes no such change" {
  known = tables_with(:places, "Porth,Porth\nBorth,Borth\n").lexicon
  expect describe(mismatches(Pair { welsh: "Parcio yn Borth", english: "Park in Porth" }, known))
    == "only the Welsh has 'Borth'; only the English has 'Porth'"
}

// Some mutation makes each of these into another. Tesco is listed as never changing.
const lookalikes: List<Text> = [
  "Porth", "Borth", "Forth", "Morth", "Phorth", "Celli", "Gelli", "Elli", "Tesco", "Desco",
]

test "a name passes for another only if it's spelled as that one would be" {
  tables = tables_with(:places, lookalikes.map(name => "{name},{name}\n").join(""))
  var misjudged = List<Pair>()
  for word, _ in tables.grammar.triggers {
    for name in lookalikes {
      welsh = tables.grammar.phrase("{word} ", name)
      for english in lookalikes {
        fits = welsh.ends_with(" {english}") or welsh == tables.grammar.phrase("{word} ", english)
        pair = Pair { welsh, english }
        if mismatches(pair, tables.lexicon).is_empty() != fits { misjudged.push(pair) }
      }
    }
  }

  expect misjudged == []
}

test "a town isn't taken for a street, across a spaced hyphen or a blank line" {
  expect not is_accepted("Ffordd Caergybi ar gau", "Holyhead - Road closed")
  expect is_accepted("Caergybi - Ffordd ar gau", "Holyhead - Road closed")
  expect is_accepted(
    "Ewch drwy Gaergybi\n\nBydd arwyddion ffyrdd",
    "Go through Holyhead\n\nRoad signs will be up",
  )
}

test "a name may wrap, lose its hyphens, or be listed with a spaced one" {
  expect is_accepted("Ar Ffordd Caergybi.", "On Holyhead\nRoad.")
  expect is_accepted("Ym Metws y Coed.", "In Betws-y-coed.")
  tables = tables_with(:places, "Quarry Road - North,Ffordd y Chwarel - Gogledd\n")
  expect is_accepted("Ar Ffordd y Chwarel - Gogledd.", "On Quarry Road - North.", tables)
  expect not is_accepted("Ar gau.", "On Quarry Road - North.", tables)
}

test "a name's own hyphens may have spaces around them" {
  expect is_accepted("Ym Metws-y-coed.", "In Betws - y - coed.")
  expect not is_accepted("Ar gau.", "In Betws - y - coed.")
}

// The first two have the same words, and the last two have other marks between theirs.
const marked_places = """
  Quarry Road - North,Clos y Chwarel - Gogledd
  Quarry Road North,Clos y Chwarel Gogledd
  St. Asaph,Llanelwy
  Mill Lane (East),Lôn y Felin (Dwyrain)

  """

// Whether the whole text is read as this one place.
fn is_read_as_place(text: Str, place: Pair, known: Lexicon) -> Bool {
  parts = words.split(words.tidy(text))
  known.match_at(parts, 0, :welsh) is some(name)
    and name.end == parts.size
    and name.meanings.has(:place(place))
}

test "a name is read across a wrap or a hyphen that it's listed with, and no other divider" {
  tables = tables_with(:places, marked_places)
  var misjudged = List<Text>()
  for place in tables.places.all {
    for name in forms_of(place, tables.grammar) {
      parts = words.split(name)
      for at in 1..parts.size {
        (start, end) = (parts[at - 1].end, parts[at].start)
        marks = name[start..end].replace("-", "").replace(" ", "")
        for gap in dividers + wraps {
          is_own_hyphen =
            name[start..end].has('-') and words.tidy(gap).has('-') and gap.count("\n") < 2
          text = name[..start] + marks + gap + name[end..]
          if is_read_as_place(text, place, tables.lexicon) != (wraps.has(gap) or is_own_hyphen) {
            misjudged.push(text)
          }
        }
      }
    }
  }

  expect misjudged == []
}

test "each month and weekday matches its other name, and no other's" {
  known = sample_tables().lexicon
  names = calendar.months.map(month => Pair { ..month, welsh: "mis {month.welsh}" })
    + calendar.weekdays[..]
  for name in names {
    for other in names {
      pair = Pair { welsh: "Tan {name.welsh}.", english: "Until {other.english}." }
      expect mismatches(pair, known).size == if name == other { 0 } else { 2 }
    }
  }
}

test "a weekday's full name is that day in any capitals" {
  tables = sample_tables()
  for day in calendar.weekdays {
    for form in forms_of(day, tables.grammar) + ["{day.english}s"] {
      for other in calendar.weekdays {
        pair = Pair { welsh: "Tan {form.lower_ascii()}.", english: "Until {other.english}." }
        expect mismatches(pair, tables.lexicon).size == if day == other { 0 } else { 2 }
      }
    }
  }
}

test "a month after its day, or a weekday, needs no capital" {
  expect not is_accepted("Ar 5 ebrill.", "On 5 june.")
  expect is_accepted("Ar 5 ebrill.", "On 5 April.")
  expect not is_accepted("Ar 5 mehefin.", "On 5 may.")
  expect not is_accepted("Ar gau ddydd llun.", "Closed on friday.")
  expect is_accepted("Ar gau ddydd llun.", "Closed on Monday.")
}

test "a name with no capital is just words, unless it's a weekday or follows its day" {
  (text, states) = each(
    ("in june", ""),
    ("june 5", "5"),
    ("the 5th of june", "5"),
    ("5, march", "5"),
    ("32 march", "32"),
    ("5a march", "5a"),
    ("5pm march", "5pm"),
    ("5/4/2027 march", "5/4/2027"),
    ("the April 5 march", "5 Ebrill"),
    ("5 apr", "5"),
    ("5 maw", "5"),
    ("ym mis mai", ""),
    ("nos lun, sul, iau", ""),
    ("5 love lane", "5"),
  )
  expect compare(text, states) == "" and compare(states, text) == ""
}

test "may, march and llun are just words with no capital" {
  expect is_accepted("Gall bws 5 fod yn hwyr.", "Bus 5 may be late.")
  expect is_accepted("Gorymdaith y ffermwyr.", "The farmers' march.")
  expect is_accepted("Gweler llun 2.", "See picture 2.")
}

// Each weekday's names, in Welsh and then in English.
const weekday_names: List<(Text, Text)> = [
  ("Llun", "Monday Mon"),
  ("Mawrth Maw", "Tuesday Tue Tues"),
  ("Mercher Mer", "Wednesday Wed"),
  ("Iau", "Thursday Thu Thur Thurs"),
  ("Gwener Gwe", "Friday Fri"),
  ("Sadwrn Sad", "Saturday Sat"),
  ("Sul", "Sunday Sun"),
]

test "two weekdays match exactly when they're the same day, however short their names" {
  (lead, date) = (each("", "dydd "), each("", " 6 Ebrill", ". 6 Ebrill"))
  known = sample_tables().lexicon
  for one, (in_welsh, _) in weekday_names {
    for other, (_, in_english) in weekday_names {
      for welsh in in_welsh.words() {
        for english in in_english.words() {
          pair = Pair { welsh: lead + welsh + date, english: english.upper_ascii() + date }
          expect mismatches(pair, known).size == if one == other { 0 } else { 2 }
        }
      }
    }
  }
}

test "a short weekday is compared" {
  expect not is_accepted("Ar gau Sad.", "Closed Sun.")
  expect not is_accepted("Ar gau.", "Closed Sat.")
  expect is_accepted("Ar gau Llun-Gwener.", "Closed Mon-Fri.")
  expect not is_accepted("Ar gau Llun-Gwener.", "Closed Mon-Sat.")
  expect is_accepted("Ar gau Maw-Iau.", "Closed Tue-Thu.")
  expect is_accepted("Ar 5 Maw.", "On 5 March.")
}

test "Maw is read as Mawrth is" {
  form = each("Maw", "dydd Maw", "mis Maw", "nos Faw", "5 Maw", "Maw 5", "Maw 2027", "Maw 6 Ebrill")
  (language, known) = (each(Language.all), sample_tables().lexicon)
  short = find(form, language, known).map(mention => Set.of(mention.meanings))
  full = find(form.replace("aw", "awrth"), language, known)
  expect short == full.map(mention => Set.of(mention.meanings))
}

test "a short weekday is just a word with no capital, or in the other language" {
  expect compare("We sat in the sun. Sad news from Mer.", "Ynys Mon, y Sun, ffordd mer") == ""
  expect compare("Short Lane is on the Web.", "Mae Lôn Fer ar y We.") == ""
}

test "a longer listed name wins over a short weekday" {
  known = tables_with(:places, "Sun Street,Stryd yr Haul\nWeb Lane,Gwe Isaf\n").lexicon
  expect mismatches(
    Pair { welsh: "Stryd yr Haul, Gwe Isaf", english: "Sun Street, Web Lane" },
    known,
  ) == []
  expect mismatches(Pair { welsh: "Sul", english: "Sun Street" }, known).size == 2
}

test "a reference can have a short weekday of either language" {
  reference = each("TRO-SAT-12", "Mon", "GWE/2027/14", "Sad Sun", "MAW 5", "5 june friday")
  expect approval.approve(Draft { ..sample_draft(), reference }, sample_tables()) is some(approved)
    and Language.all.all(language => approved.notice(language).contains(": {reference}\n"))
}

test "a reference's short weekday doesn't cover for a passage's, or for another day" {
  var draft = Draft { ..sample_draft(), reference: "TRO-SAT-12" }
  expect complaints(draft, tables_with(:templates, `Note,{reference}: Sun,{reference}`))
    == ["Note: only the English has 'Sun'"]

  draft.other = reviewed("Ar gau.", "Closed Sat.")
  expect complaints(
    draft,
    tables_with(:templates, `Note,{reference}: {other},{reference}: {other}`),
  ) == ["Other information: only the English has 'Sat'", "Note: only the English has 'Sat'"]
}
