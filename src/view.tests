// What each page shows. A Session runs the view with no terminal.
import ./samples { plain_draft, sample_draft, sample_tables }
import /test/keyboard { down, end_key, facts_key, next_page, text_key, up }

pub data Form {
  app: App = App {},
  tables: Tables = sample_tables(),
  session: ui.Session = ui.Session.new((80, 24)),
  publications: Int = 0,
  reply: Text = "",
}

// Types the keys, and returns the text on the screen.
pub fn Form.press(edit self, keys: Str) -> Text {
  @session.send_keys(keys)
  @session
    .render((edit provider) => with ui.View = edit provider {
      show(
        edit @app,
        @tables,
        _ => {
          @publications += 1
          "Published."
        },
        draft => answers.preview(worksheet.read(@reply), draft, @tables),
      )
    })
    .text()
}

// Whether the screen has each text, in this order.
pub fn shows_in_order(screen: Str, texts: [Str]) -> Bool {
  var rest = screen
  for text in texts { rest = rest.cut_text(text).1 else return false }
  true
}

test "each box is under its own language's heading, and writes that language" {
  var form = Form { app: App { page: :text } }
  screen = form.press("Nwy\tGas\tBws\tBus\tDim\tNone")
  expect Topic.all.map(topic => form.app.draft.passage(topic).text) == [
    Pair { welsh: "Nwy", english: "Gas" },
    Pair { welsh: "Bws", english: "Bus" },
    Pair { welsh: "Dim", english: "None" },
  ]

  for (left, right) in [("Cymraeg", "English"), ("Nwy", "Gas")] {
    expect screen.lines().any(line => line.cut_text(left).1 is some(rest) and rest.contains(right))
  }
}

test "a fact shows how it was understood, or what's wrong with it" {
  var form = Form {}
  expect form.press("T1\rhigh street, love lane\r").contains("Y Stryd Fawr, Lôn Cariadon")
  expect form.press("Bangor\r5/4/2027\r").contains("dydd Llun 5 Ebrill 2027 · Monday 5 April 2027")
  expect form.press("4/4/2027").contains("is before the first day")
  expect form.press(up + up + "x").contains("'Bangorx' isn't in the list")
}

test "a function key goes to its page" {
  var form = Form {}
  expect form.press(text_key).contains("Cymraeg") and form.press(facts_key).contains("Streets")
}

test "the notices are shown side by side, and scroll" {
  var form = Form { app: App { draft: sample_draft(), page: :notices } }
  expect form.press("")
    .lines()
    .any(line => line.contains("CAU FFORDD") and line.contains("CLOSURE"))
  expect form.press(end_key).contains("ffoniwch")
}

test "the form says what's left to do" {
  var form = Form { app: App { draft: sample_draft(), page: :text } }
  expect form.press("").contains("Ready to publish")
  expect form.press("!").contains("Not ready: 1 to do")
  expect form.press(next_page + next_page).contains("the English is stale, as the Welsh was edited")
}

test "a place is suggested from either language, and chosen with Down and Enter" {
  var form = Form {}
  expect form.press("\rLove Lane, fawr").contains("High Street / Y Stryd Fawr")
  _ = form.press("{down}\r, church street{down}{down}\r")
  expect form.app.draft.streets == "Love Lane, High Street, Church Street / Heol yr Eglwys"
}

test "Enter alone keeps a name that's new to the list" {
  var form = Form {}
  _ = form.press(each("\rPark\r", "\rPark{down}{up}\r", "\rPar{down}k\r", "\rPark{down}{down}"))
  expect form.app.draft.streets == "Park" and form.session.focused_name() == "town"
}

test "Ctrl-T goes round from the last page to the first" {
  var form = Form { app: App { draft: plain_draft(), page: :to_do } }
  expect form.press(next_page).contains("Streets") and form.app.page is :facts
}

test "To do names the translator's files" {
  var form = Form { app: App { page: :to_do } }
  expect shows_in_order(form.press(""), [
    "What needs a translator is also listed in for-translator.txt.",
    "Send for-translator.csv, and save the reply as from-translator.csv.",
  ])
}
