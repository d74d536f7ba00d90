// After an edit, nothing is published until the passage has been reviewed, and only y records that.
import extra/term_ui as ui
import server/scenarios { becomes_true, write_file }
import ./app { App }
import ./approval { complaints }
import ./bilingual { Language }
import ./closure_folder
import ./draft { Draft, Topic }
import ./main { close_form, in_office, notices, open_form, plain_facts, press, screen }
import ./samples { plain_draft, reviewed, sample_draft, sample_tables }
import ./view { Form }
import /test/keyboard {
  backspace, down, escape, every_key, facts_key, next_page, notices_key, paste, publish_keys,
  review, text_key, up,
}

test "a passage is written side by side, reviewed, and goes stale at the next edit" {
  var form = Form {}
  expect form.press(next_page + "Gwaith nwy.").contains("the English is missing")
  screen = form.press("\tGas works.")
  expect screen.lines().any(line => line.contains("Gwaith nwy.") and line.contains("Gas works."))
  expect form.press(review).contains("say the same?")
  expect form.press("y").contains("● reviewed")
  expect form.press(" Sorry.").contains("the Welsh is stale")
  expect form.press(review).contains("At the last review")
  expect form.press("n").contains("the Welsh is stale")
}

test "a review can't start until both languages are written" {
  var form = Form {}
  expect form.press(next_page + "Gwaith nwy." + review).contains("Write the English first.")
  expect not form.press("\t").contains("Write the English first.")
}

test "a pasted character that can't be seen isn't a translation" {
  var form = Form { app: App { page: :text } }
  screen = form.press(paste("\u{200b}") + "\tNo buses.{review}")
  expect form.app.draft.reason.text.welsh == "\u{200b}"
  expect screen.contains("the Welsh is missing") and screen.contains("Write the Welsh first.")
}

test "a passage can't be reviewed while its numbers differ" {
  var form = Form { app: App { page: :text } }
  expect form.press("Am 3 wythnos\tFor 2")
    .contains("only the Welsh has '3'; only the English has '2'")
  expect form.press(review).contains("agree first")
  expect form.press("{backspace}3 weeks{review}y").contains("● reviewed")
}

test "only y records a review" {
  var form = Form {}
  for key in every_key() {
    (form.app, form.session) = (App { page: :text }, ui.Session.new((80, 24)))
    expect form.press("Gwaith nwy.\tGas works.{review}").contains("say the same?")
    screen = form.press(key)
    expect form.app.draft.reason.needs_translator() == (key != "y")
    if key is "y" | "n" or key == escape { expect not screen.contains("say the same?") }
  }
}

test "Escape closes the review's question, and records no review" with scenarios {
  in_office(() => {
    form = open_form()
    press(form, plain_facts, "Ready to publish")
    press(form, "{text_key}\t\t\t\tGwaith nwy.\tGas works.{review}", "say the same?")
    form.type_text(escape)
    expect becomes_true(2s, () => not screen(form).contains("say the same?"))
    expect screen(form).contains("need a review")
    press(form, "{notices_key}p", "Nothing can be published")
    form.type_text("y")
    close_form(form)
    expect notices(1) == []
  })
}

test "a stale passage is still stale after a restart" with scenarios {
  in_office(() => {
    first = open_form()
    press(first, "{next_page}Nwy\tGas{review}y works", "the Welsh is stale")
    close_form(first)
    press(open_form(), next_page, "the Welsh is stale")
  })
}

test "a passage that's edited in the saved file is stale too" with scenarios {
  in_office(() => {
    saved = closure_folder.draft_json(sample_draft())
    (start, some(rest)) = saved.cut_text("Gas") else panic("the sample's reason is gas works")
    write_file("closure/draft.json", "{start}Water{rest}")
    press(open_form(), publish_keys, "the Welsh is stale")
    expect notices(1) == []
  })
}

test "an edit in either language blocks publication until the review" {
  topic = each(Topic.all)
  var draft = sample_draft()
  draft.passage(topic) = reviewed("Bysiau.", "Buses.")
  draft.passage(topic).write(each(Language.all), "Dim.")
  expect approval.problems(draft, sample_tables()) is [:unreviewed(blocked, :stale(_))]
    and blocked == topic
  expect draft.passage(topic).review() and complaints(draft) == []
}

// These take a walk through every page, and keep the dates, numbers and places in play.
table Key   | sequence: Str {
  facts     | facts_key
  text      | text_key
  tab       | "\t"
  enter     | "\r"
  backspace | backspace
  down      | down
  up        | up
  letter    | "b"
  figure    | "7"
  review    | "{text_key}{review}y"
  publish   | publish_keys
}

test "whatever is typed, only the wording that was last reviewed is published" (keys: List<Key>) {
  var form = Form { app: App { draft: sample_draft() } }
  var accepted = Topic.all.map(topic => form.app.draft.passage(topic).text)
  for key in keys {
    screen = form.press(key.sequence)
    for index, topic in Topic.all {
      written = form.app.draft.passage(topic)
      if key is :review and written.reviewed == written.text { accepted[index] = written.text }
      if key is :publish and screen.contains("Published.") {
        expect written.text == accepted[index]
          or written.text.welsh.is_blank() and written.text.english.is_blank()
      }
    }
  }
}

test "a blank passage, or a reviewed one, isn't offered for review" {
  (tabs, message) =
    each(("", "There's nothing to review."), ("\t\t", "That passage is already reviewed."))
  draft = Draft { ..plain_draft(), access: reviewed("Ar droed.", "On foot.") }
  var form = Form { app: App { draft, page: :text } }
  screen = form.press(tabs + review)
  expect screen.contains(message) and not screen.contains("say the same?")
}
