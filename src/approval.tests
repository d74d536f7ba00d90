import ./places
import ./samples { Day, date_of, reviewed, sample_draft, sample_tables, sheets, tables_with }
import ./translator

pub fn complaints(draft: Draft, tables: Tables = sample_tables()) -> List<Text> {
  found = problems(draft, tables)
  expect (approve(draft, tables) is none) == not found.is_empty()
  found.map(problem => "{problem.subject()}: {problem.describe()}")
}

test "a finished draft is approved, and an empty one isn't" {
  expect complaints(sample_draft()) == []
  expect complaints(Draft {}).size == 5
    and complaints(Draft {})[0] == "Reference: needs to be filled in"
}

test "an entry with nothing to see in it is treated as an empty one" {
  unseen = each(" ", "\u{a0}\n", "\u{200b}", "\u{feff} \u{ad}", "\u{2060}\u{200d}", "\u{3164}")
  var draft = sample_draft(), emptied = sample_draft()
  match each(Field.list()) {
    :fact(fact) => (draft.fact(fact), emptied.fact(fact)) = (unseen, "")
    :passage(topic) => {
      language = each(Language.all)
      (draft.passage(topic), emptied.passage(topic)) =
        (reviewed("Nwy", "Gas"), reviewed("Nwy", "Gas"))
      draft.passage(topic).write(language, unseen)
      emptied.passage(topic).write(language, "")
      expect not draft.passage(topic).review()
    }
  }

  expect complaints(draft) == complaints(emptied)
  expect approve(draft, sample_tables())?.notice(:welsh)
    == approve(emptied, sample_tables())?.notice(:welsh)
}

test "a review doesn't excuse different numbers" {
  draft = Draft { ..sample_draft(), access: reviewed("Hyd at rif 12.", "Up to number 21.") }
  expect complaints(draft) == ["Access: only the Welsh has '12'; only the English has '21'"]
}

test "a template's own wording has to agree too" {
  expect complaints(sample_draft(), tables_with(:templates, "Office,Write to Mold.,Ysgrifennwch."))
    == ["Office: only the English has 'Mold'"]
}

test "a template's dates, numbers and places don't cover for a passage's" {
  topic = each(Topic.all)
  (welsh, english) = each(("12", "21"), ("5 Mai", "6 May"), ("Bangor", "Mold"), ("Llun", "Friday"))
  var files = sheets()
  files[:templates] = files.get_or_insert(:templates, "")
    .replace("\{{topic.name}}", "\{{topic.name}} ({welsh}; {english})")
  tables = tables.parse(files)

  var draft = sample_draft()
  draft.passage(topic) = reviewed("Gweler {welsh}.", "See {english}.")
  complaint = "{topic.title}: only the Welsh has '{welsh}'; only the English has '{english}'"
  expect complaints(draft, tables) == [complaint]
  expect translator.list(draft, tables).contains(complaint)

  draft.passage(topic) = reviewed("Gweler {english}.", "See {english}.")
  expect complaints(draft, tables) == []
}

test "a place that's listed after a review is compared too" {
  var files = sheets()
  files.get_or_insert(:templates, "").add(`Note,Corwen: {other},Corwen: {other}`)
  files[:templates] = files.get_or_insert(:templates, "").replace(`{other},{other}`, "Note,Nodyn")
  draft = Draft { ..sample_draft(), other: reviewed("Dim bysiau.", "No buses to Corwen.") }
  expect complaints(draft, tables.parse(files)) == []

  files.get_or_insert(:places, "").add("Corwen,Corwen\n")
  expect complaints(draft, tables.parse(files)) == ["Note: only the English has 'Corwen'"]
}

test "an entry can't be dropped along with a paragraph that isn't used" {
  var files = sheets()
  files[:templates] = files.get_or_insert(:templates, "").replace(`{phone}`, `{phone} {other}`)
  expect problems(sample_draft(), tables.parse(files)) == [:left_out(:fact(:phone))]
}

test "a control character isn't published" {
  draft = Draft { ..sample_draft(), phone: each("\u{202e}01632", "01632\x1b") }
  expect problems(draft, sample_tables()) is [:control_character(_)]
}

fn digits(text: Str) -> List<u8> { text.bytes.filter(byte => byte.is_digit()) }

test "any listed places and any dates from 1900 to 2099 can be published" (
  street: u8,
  others: List<u8>,
  town: u8,
  start: Day,
  end: Day,
) {
  tables = sample_tables()
  all = tables.places.all
  streets = Set.of(([street] + others).map(number => all[number % all.size])).keys()
  draft = Draft {
    ..sample_draft(),
    streets: streets.map(place => places.full_name(place)).join(","),
    town: places.full_name(all[town % all.size]),
    start_date: "{date_of(min(start, end))}",
    end_date: "{date_of(max(start, end))}",
  }

  approved = approve(draft, tables) else panic("{complaints(draft)}")
  (welsh, english) = (approved.notice(:welsh), approved.notice(:english))

  // These don't rely on the program's own comparison. A mutation never reaches a name's end.
  expect digits(welsh) == digits(english)
  for place in streets {
    expect english.contains(place.english) and welsh.contains(place.welsh.last_bytes(3))
  }
}

test "each listed place is recognized after each trigger" {
  tables = sample_tables()
  for place in tables.places.all {
    for word, _ in tables.grammar.triggers {
      welsh = tables.grammar.phrase("{word} ", place.welsh)
      expect mentions.find(welsh, :welsh, tables.lexicon) is [only]
        and only.meanings.has(:place(place))
    }
  }
}
