// A Session runs the view with no terminal.

const review = "\x12"  // Ctrl-R

type Form { app: App = App {}, session: ui.Session = ui.Session.new((80, 24)) }

// Types the keys, and returns the text on the screen.
fn Form.press(edit self, keys: Str) -> Text {
  @session.send_keys(keys)
  @session.render((edit provider) => with ui.View = edit provider { show(edit @app) }).text()
}

test "a passage is written side by side, reviewed, and goes stale at the next edit" {
  var form = Form {}
  expect form.press("Gwaith nwy.").contains("the English is missing")
  screen = form.press("\tGas works.")
  expect screen.lines().any(line => line.contains("Gwaith nwy.") and line.contains("Gas works."))
  expect form.press(review).contains("say the same?")
  expect form.press("y").contains("● reviewed")
  expect form.press(" Sorry.").contains("the Welsh is stale")
  expect form.press(review).contains("At the last review")
  expect form.press("n").contains("the Welsh is stale")
}

test "a review can't start until both languages are written" {
  var form = Form {}
  expect form.press("Gwaith nwy." + review).contains("Write the English first.")
  expect not form.press("\t").contains("Write the English first.")
}
