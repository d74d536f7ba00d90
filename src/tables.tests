import ./bilingual { Language }
import ./comparison
import ./mentions
import ./samples { sample_tables, sheets, tables_with }

fn phrase(tables: Tables, word: Str, name: Str) -> Text { tables.grammar.phrase("{word} ", name) }

fn complaint(sheet: Sheet, rows: Str) -> Text {
  _ = tables_with(sheet, rows) catch e { return e.message }
  "accepted"
}

test "the sample tables give the forms in a Welsh grammar" {
  sample = sample_tables()
  forms = [
    ("Pwllheli", "i Bwllheli", "ym Mhwllheli", "a Phwllheli"),
    ("Tywyn", "i Dywyn", "yn Nhywyn", "a Thywyn"),
    ("Caerdydd", "i Gaerdydd", "yng Nghaerdydd", "a Chaerdydd"),
    ("Bangor", "i Fangor", "ym Mangor", "a Bangor"),
    ("Dinbych", "i Ddinbych", "yn Ninbych", "a Dinbych"),
    ("Gwynedd", "i Wynedd", "yng Ngwynedd", "a Gwynedd"),
    ("Machynlleth", "i Fachynlleth", "ym Machynlleth", "a Machynlleth"),
    ("Llandudno", "i Landudno", "yn Llandudno", "a Llandudno"),
    ("Rhuthun", "i Ruthun", "yn Rhuthun", "a Rhuthun"),
    ("Chwilog", "i Chwilog", "yn Chwilog", "a Chwilog"),
    ("Abergele", "i Abergele", "yn Abergele", "ac Abergele"),
    ("Y Bala", "i'r Bala", "yn y Bala", "a'r Bala"),
    ("Coventry", "i Coventry", "yn Coventry", "a Coventry"),
  ]

  for (name, soft, nasal, aspirate) in forms {
    expect phrase(sample, "i", name) == soft
    expect phrase(sample, "yn", name) == nasal
    expect phrase(sample, "a", name) == aspirate
  }
}

// Every letter of the alphabet, and what a Welsh grammar makes of it: soft, nasal and aspirate.
const alphabet = "a, b f m b, c g ngh ch, ch, d dd n d, dd, e, f, ff, g - ng g, ng, h, i, j, l, "
  + "ll l ll ll, m f m m, n, o, p b mh ph, ph, r, rh r rh rh, s, t d nh th, th, u, w, y"

test "each letter of the alphabet changes as a Welsh grammar says, and no other does" {
  rules = sample_tables().grammar
  for row in alphabet.split(',') {
    forms = row.words().list()
    for index, word in ["i", "yn", "a"] {
      changed = if forms.size == 1 { forms[0] } else { forms[index + 1].trim_prefix("-") }
      (name, expected) = ("{forms[0]}wm", "{changed}wm")
      expect rules.mutate(word, name) == expected
      expect rules.mutate(word, name.upper_ascii()) == expected.upper_ascii()
      expect rules.mutate(word, name[..1].upper_ascii() + name[1..])
        == expected[..1].upper_ascii() + expected[1..]
    }
  }
}

test "a translator can add a mutation that spares ll and rh" {
  var files = sheets()
  files.get_or_insert(:mutations, "").add("Limited,C,G\n,,\n")
  files.get_or_insert(:triggers, "").add(" Un , limited ,\r\n")
  tables = parse(files)
  expect phrase(tables, "un", "Cilfach") == "un Gilfach"
    and phrase(tables, "un", "Llan") == "un Llan"
}

test "an exception can name a trigger and a form" {
  tables = tables_with(:exceptions, "Bangor,O,Fangor Fawr\n")
  expect phrase(tables, "o", "Bangor") == "o Fangor Fawr"
  expect phrase(tables, "yn", "Bangor") == "ym Mangor"
}

// What a notice says after i, for a place that's listed with this Welsh name.
fn to_place(welsh: Str, exceptions: Str) -> Text {
  var files = sheets()
  files[:places] = "english,welsh\nHome,{welsh}\n"
  files.get_or_insert(:exceptions, "").add(exceptions)
  tables = parse(files)
  phrase(tables, "i", tables.places.all[0].welsh)
}

test "an exception holds whichever apostrophe the name is listed with" {
  name = each("Pen'r Allt", "Pen’r Allt Isaf")
  expect to_place(name, each("Pen'r Allt,,\n", "Pen’r Allt,,\n")) == "i {name}"
}

test "an exception holds for a name with both apostrophes, or a soft hyphen" {
  expect to_place("Ty’n Pen'r Allt", "Ty'n Pen'r Allt,,\n") == "i Ty’n Pen'r Allt"
  expect to_place("Penrhos", "Pen\u{ad}rhos,,\n") == "i Penrhos"
}

// These all look the same on a page.
const spellings: List<Text> = [
  "Ty'n-y-Pen'r",
  "Ty’n-y-Pen’r",
  "Ty’n-y-Pen'r",
  "Ty'n-y-Pen’r",
  "Ty'n\u{2011}y\u{2010}Pen'r",
  "Ty'n-y-Pe\u{ad}n'r",
  "\u{200b}Ty'n-y-Pen'r",
  "Ty'n-y-Pen'r\u{feff}",
]

test "a name is treated the same, whichever way each table or the officer spells it" {
  (listed, other) = (each(spellings), each(spellings))
  expect to_place("{listed} Isaf", "").starts_with("i Dy")
  expect to_place("{listed} Isaf", "{other},,\n").starts_with("i Ty")
  expect to_place("{listed} Isaf", "{other},o,\n").starts_with("i Dy")
  expect to_place("{listed} Isaf", "{other},i,Dyn\n") == "i Dyn Isaf"

  tables = tables_with(:places, "Home,{listed}\n")
  expect tables.places.look_up(other) is :found(Pair { english: "Home", .. })
  expect comparison.mismatches(Pair { welsh: "Ger {other}", english: "Home" }, tables.lexicon) == []
}

test "each apostrophe can still have an exception of its own" {
  tables = tables_with(:exceptions, "Pen'r Allt,,\nPen’r Allt,,Penrallt\n")
  expect phrase(tables, "i", "Pen'r Allt") == "i Pen'r Allt"
  expect phrase(tables, "i", "Pen’r Allt") == "i Penrallt"
}

test "a column is known by its heading, and not by its position" {
  var files = sheets()
  files[:places] = "welsh,english\nYr Wyddgrug,Mold\n"
  files[:templates] = "welsh,name,english\nAr gau,Heading,Closed\n"
  tables = parse(files)
  expect tables.places.all == [Pair { welsh: "Yr Wyddgrug", english: "Mold" }]
  expect tables.templates.map(only => only.fill(Map(), tables.grammar))
    == [Pair { welsh: "Ar gau", english: "Closed" }]
}

test "a place is found by either name, or by both if it shares one" {
  listed = tables_with(:places, "Mold,Yr Wyddgrug\n").places
  mold = Pair { welsh: "Yr Wyddgrug", english: "Mold" }
  expect listed.look_up(each("Mold", " yr  wyddgrug")) == :found(mold)
  expect listed.look_up("Lo\u{302}n Cariadon") is :found(_)
  expect listed.look_up("Atlantis") == :unlisted
  expect listed.look_up("Church Street") is :ambiguous([_, _])
  expect listed.look_up("Church Street / Heol yr Eglwys") is :found(_)
}

test "a row that makes no sense is refused, with its line" {
  expect complaint(:mutations, "soft,mh,f\n") == "line 20: 'mh' isn't one Welsh letter"
  expect complaint(:mutations, "soft,LL,x\n").contains("'ll' is listed twice")
  expect complaint(:triggers, "fy,nazal,\n").contains("no mutation called 'nazal'")
  expect complaint(:triggers, "hyd at,soft,\n").contains("isn't one word")
  expect complaint(:triggers, "Yn,soft,\n").contains("listed twice")
  expect complaint(:joins, "yn,m,yn\n").contains("listed twice")
  expect complaint(:joins, "na,,nac\n").contains("names no letter")
  expect complaint(:exceptions, "Bangor,ger,\n").contains("'ger' isn't in triggers.csv")
  expect complaint(:exceptions, "tesco,,\n").contains("listed twice")
  expect complaint(:places, "the A494,yr A449\n").contains("different numbers")
  expect complaint(:places, "Pool Street,\n").contains("a name is blank")
  expect complaint(:places, "\"Pool Street, Bala\",Stryd y Llyn\n").contains("comma")
  expect complaint(:places, "Pool Street\n").contains("line")
}

test "a table's only row isn't lost for want of a heading" {
  var files = sheets()
  files[:exceptions] = "Bangor,,\n"
  expect parse(files) fails BadTable { sheet: :exceptions, .. }
}

test "a space in a trigger's last cell doesn't replace the trigger" {
  expect complaint(:triggers, "ger,,\u{a0}\n") != "accepted"
}

fn accepts(sheet: Sheet, text: Str) -> Bool {
  var files = sheets()
  files[sheet] = text
  _ = parse(files) catch e { return e.sheet != sheet }
  true
}

test "each table needs its heading, however few rows it has" {
  sheet = each(Sheet.all)
  lines = (sheets().get(sheet) else panic("it's a sample")).lines().map(line => "{line}\n")
  count = each(0..=2)
  expect accepts(sheet, lines[..count + 1].join(""))
  expect not accepts(sheet, lines[1..count + 1].join(""))
}

test "no cell of the letter tables or the places can be a space that's not seen" {
  (sheet, row) = each(
    (Sheet.mutations, "limited,c,g"),
    (Sheet.triggers, "na,aspirate,na'r"),
    (Sheet.joins, "na,a,nac"),
    (Sheet.exceptions, "Bangor,o,Fangor Fawr"),
    (Sheet.places, "Corwen,Corwen"),
  )
  expect complaint(sheet, row) == "accepted"

  var cells = row.split(',').list()
  column = each(0..cells.size)
  cells[column] = "\u{a0}"
  expect complaint(sheet, cells.join(",")) != "accepted"
}

test "a pair of names can't be for different junctions" {
  expect complaint(:places, "Junction 23a,Cyffordd 23b\n").contains("different numbers")
}

// No two of these are the same number.
const figures: List<Text> = ["23", "32", "23a", "23b", "2a", "2.3", "A23", "B23", "A23M", "23½"]

test "two names for a place are accepted exactly when they have the same number" {
  (first, second) = (each(figures), each(figures))
  (sheet, row) = each(
    (Sheet.places, "Junction {first},Cyffordd {second.upper_ascii()}\n"),
    (Sheet.exceptions, "Cyffordd {first},,Gyffordd {second}\n"),
  )
  if first == second {
    expect complaint(sheet, row) == "accepted"
  } else {
    expect complaint(sheet, row).contains("different numbers")
  }
}

test "a template is refused unless both languages have the same fields" {
  expect complaint(:templates, each(`Extra,{town},Tref`, `Extra,{end_date},{start_date}`))
    .contains("don't have the same fields")
  expect complaint(:templates, `Extra,{tref},{tref}`).contains("no field called 'tref'")
  expect complaint(:templates, each(`Extra,{town,{town`, `Extra,town},town}`)).contains("brace")
  expect complaint(:templates, "Extra,Sorry,").contains("blank")
}

test "a damaged table is read or refused, and never panics" (sheet: Sheet, rows: Text) {
  _ = complaint(sheet, rows)
}

fn own(english: Str, welsh: Str, is_fixed: Bool = false) -> OwnPlace {
  OwnPlace { name: Pair { english, welsh }, is_fixed }
}

test "a closure's own place works just as it would at the end of the list" {
  (english, welsh) = each(
    ("Farrar Road", "Ffordd Farrar"),
    ("Penygroes", "Pen-y-groes"),
    ("Love Lane", "Lôn Cariadon"),  // The tables have come to list it.
    ("Upper Bangor", "Bangor"),     // It shares a name.
    ("Fangor", "Fangor"),           // It's spelled as another's mutation.
    ("Tesco Lane", "Tesco Lane"),
    ("Top Hill", "Pen’r Allt Isaf"),  // Its exception has the other apostrophe.
    ("the C12", "y C12"),
    ("May", "Mai"),
  )

  var files = sheets()
  files.get_or_insert(:exceptions, "").add("Pen'r Allt,i,Ben yr Allt\n")
  answered = parse(files).with_places([own(english, welsh)])
  files.get_or_insert(:places, "").add("{english},{welsh}\n")
  listed = parse(files)

  for name in [english, welsh, "{english} / {welsh}", english[..2]] {
    expect answered.places.look_up(name) == listed.places.look_up(name)
    expect answered.places.suggest(name, 5) == listed.places.suggest(name, 5)
  }

  for word in ["i", "o", "yn", "a", "ger"] {
    text = phrase(listed, word, welsh)
    expect phrase(answered, word, welsh) == text
    for language in Language.all {
      expect meanings("{text}, {english}", language, answered)
        == meanings("{text}, {english}", language, listed)
    }
  }
}

fn meanings(text: Str, language: Language, tables: Tables) -> List<Set<lexicon.Meaning>> {
  mentions.find(text, language, tables.lexicon).map(mention => Set.of(mention.meanings))
}

test "a fixed place keeps its first letter, even once the tables list it in other capitals" {
  parker = [own("Parker Street", "Parker Street", is_fixed: true)]
  expect phrase(sample_tables().with_places(parker), "ar", "Parker Street") == "ar Parker Street"

  tables = tables_with(:places, "Parker street,Parker street\n").with_places(parker)
  :found(place) = tables.places.look_up("Parker Street") else panic("it's one place")
  expect phrase(tables, "ar", place.welsh) == "ar Parker street"
}

test "another street's name doesn't pass for a fixed one's mutation" {
  tables = tables_with(:places, "Barker Street,Barker Street\n")
    .with_places([own("Parker Street", "Parker Street", is_fixed: true)])
  text = Pair { english: "On Parker Street", welsh: "Ar Barker Street" }
  expect comparison.mismatches(text, tables.lexicon).has(:only_in(:english, "Parker Street"))
}
