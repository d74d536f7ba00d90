import ./samples { headings }

const place = "T1,place,Pool Street,Pool Street,Pool Street,Stryd y Llyn,yes"

fn complaint(reply: [u8]) -> Text {
  _ = read(reply) catch e { return e.describe() }
  "accepted"
}

test "a column is known by its heading, and other columns and blank rows are ignored" {
  lines = [
    ",,",
    "notes,fixed, welsh ,english,sent_welsh,sent_english,item,reference,notes,",
    "",
    ",,,,,,,,,",
    "Thanks!,,,,,,,,,",
    " ,\u{a0}",
    `a,b,"Un,`,
    `""dau""",One,Hen,Old,reason,T1,c,d`,
  ]

  expect read(each("", "\u{feff}") + lines.join(each("\n", "\r\n", "\r"))) == [
    Row {
      reference: "T1",
      item: "reason",
      sent: Pair { english: "Old", welsh: "Hen" },
      answer: Pair { english: "One", welsh: "Un,\n\"dau\"" },
      fixed: "b",
    },
  ]
}

test "a reply has to have each heading just once" {
  name = each(Column.all).name
  others = headings.split(',').filter(heading => heading != name).join(",")
  expect complaint(others) == "has no heading '{name}'"
  expect complaint("{headings},{name}") == "has the heading '{name}' twice"
  expect complaint(each("", headings.replace(",", ";"))) == "has no heading 'reference'"
}

test "one row that isn't CSV spoils the whole reply" {
  last = each(
    `T1,reason,Gas,,Gas,"Nwy,`,
    `T1,reason,Gas,,Gas,Nwy "x",`,
    "T1,reason,Gas,,Gas,Nwy, dŵr,",
    "T1,reason,Gas,,Gas,Nw",
  )
  reason = complaint("{headings}\n{place}\n{last}")
  expect reason.starts_with("isn't CSV: ") and reason.contains("on line 3")
}

test "a reply in Windows-1252 or UTF-16 isn't guessed at" {
  expect complaint(concat(["{headings}\nT1,other,,,Lane,L", [0xf4], "n,"])).contains("UTF-8")
  expect complaint([0xff, 0xfe, 'r', 0]).contains("UTF-8")
}

fn comes_back(text: Str) -> Bool {
  sent = Row { reference: text, item: "other", sent: Pair.same(text), answer: Pair.same(text) }
  plain = with_plain_lines(text)
  read(write([sent]))
    == [Row { ..sent, reference: plain, sent: Pair.same(plain), answer: Pair.same(plain) }]
}

test "any wording comes back as it was sent" (text: Text) { expect comes_back(text) }

test "each short run of the signs that CSV or a spreadsheet treats specially comes back as sent" {
  signs = ["", "'", "\"", ",", ";", "=", "-", "+", "@", "\t", "\n", "\r", " ", "a", "1"]
  start = each(signs) + each(signs)
  for third in signs {
    for fourth in signs { expect comes_back(start + third + fourth) }
  }
}
