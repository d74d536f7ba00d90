import ./bilingual { Language }
import ./samples { sample_draft, sample_tables, tables_with }

fn lines(draft: Draft, language: Language, tables: Tables = sample_tables()) -> List<Text> {
  paragraphs(draft, tables).map(paragraph => paragraph.text.side(language))
}

test "one set of facts fills both notices" {
  expect lines(sample_draft(), :english) == [
    "TEMPORARY ROAD CLOSURE",
    "Reference: 2027/014",
    "Notice is given under section 14 of the Road Traffic Regulation Act 1984 that no vehicle may "
      + "travel on Love Lane, High Street and Mill Close in Bangor.",
    "The closure runs from Monday 5 April 2027 to Friday 9 April 2027.",
    "It applies from 09:30 to 15:30 each day.",
    "Reason: Gas works.",
    "Traffic will be diverted via Deiniol Road and the A5.",
    "Traffic will be diverted via College Road and Garth Hill.",
    "For more information, call 01632 960123.",
  ]

  expect lines(sample_draft(), :welsh) == [
    "CAU FFORDD DROS DRO",
    "Cyfeirnod: 2027/014",
    "Rhoddir hysbysiad o dan adran 14 o Ddeddf Rheoleiddio Traffig Ffyrdd 1984 na chaiff unrhyw "
      + "gerbyd deithio ar Lôn Cariadon, y Stryd Fawr a Chlos y Felin ym Mangor.",
    "Bydd y cyfnod cau yn para o ddydd Llun 5 Ebrill 2027 tan ddydd Gwener 9 Ebrill 2027.",
    "Bydd mewn grym o 09:30 tan 15:30 bob dydd.",
    "Rheswm: Gwaith nwy.",
    "Caiff traffig ei ddargyfeirio ar hyd Ffordd Deiniol a'r A5.",
    "Caiff traffig ei ddargyfeirio ar hyd Ffordd y Coleg ac Allt Garth.",
    "Am ragor o wybodaeth, ffoniwch 01632 960123.",
  ]
}

test "an empty draft shows what's required, and leaves out what's optional" {
  expect paragraphs(Draft {}, sample_tables()).map(paragraph => paragraph.name)
    == ["Heading", "Reference", "Closure", "Dates"]
  expect lines(Draft {}, :welsh)[1] == "Cyfeirnod: [Reference]"
}

test "fields can come in another order, and a paragraph begins with a capital" {
  tables = tables_with(:templates, `Short,{town}: {end_date},{end_date}: {town}`)
  expect lines(sample_draft(), :welsh, tables).last() == "Dydd Gwener 9 Ebrill 2027: Bangor"
}

test "the last word of an entry isn't a trigger for the field after it" {
  tables = tables_with(:templates, `Short,{reference} {town},{reference} {town}`)
  (reference, town) = each(("T1/A", "Abergele"), ("T1/A", "Tywyn"), ("14 yn", "Bangor"))
  expect lines(Draft { ..sample_draft(), reference, town }, :welsh, tables).last()
    == "{reference} {town}"
}

test "braces in free text aren't fields" {
  var draft = sample_draft()
  draft.reason.write(:english, ` {town} `)
  expect lines(draft, :english).has(`Reason: {town}`)
}
