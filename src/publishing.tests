// Publishing from the form. closure_folder.tests has the crashes, and the numbering of issues.
import extra/term_ui as ui
import server/scenarios { becomes_true, set_disk_fault, wait }
import ./app { App }
import ./draft { Fact }
import ./main {
  close_form, files_in, in_office, notices, open_closure, open_form, plain_facts, press, screen,
  short_notices,
}
import ./samples { plain_draft, sample_draft }
import ./view { Form }
import /test/keyboard {
  backspace, escape, every_key, facts_key, notices_key, publish_keys, review, text_key,
}

test "publishing asks first, and isn't offered while a passage is stale" {
  var form = Form { app: App { draft: sample_draft(), page: :notices } }
  expect not form.press("pn").contains("Published.") and form.press("py").contains("Published.")
  form.app.draft.reason.write(:english, "Water works.")
  expect form.press("p").contains("the Welsh is stale") and form.app.dialog is none
}

test "only y publishes" {
  var form = Form {}
  for key in every_key() {
    form.app = App { draft: sample_draft(), page: :notices }
    (form.session, form.publications) = (ui.Session.new((80, 24)), 0)
    expect form.press("p").contains("Publish both notices")
    screen = form.press(key)
    expect form.publications == if key == "y" { 1 } else { 0 }
    if key is "y" | "n" or key == escape { expect not screen.contains("Publish both notices") }
  }
}

test "Escape closes the question about publishing, and publishes nothing" with scenarios {
  in_office(() => {
    form = open_form()
    press(form, "{plain_facts}{notices_key}p", "Publish both notices")
    form.type_text(escape)
    expect becomes_true(2s, () => not screen(form).contains("Publish both notices"))
    close_form(form)
    expect notices(1) == []
  })
}

test "each change is published as a new issue, once it's reviewed" with scenarios {
  in_office(() => {
    form = open_form()
    press(form, "T1\rHigh Street\rRuthin\r5/4/2027\r9/4/2027{publish_keys}", "in issue-1")
    first = notices(1)
    expect first is [welsh, english]
      and welsh.contains("ar y Stryd Fawr yn Rhuthun.\n\nBydd")
      and english.contains("on High Street in Ruthin.\n\nThe")
    press(form, publish_keys, "Nothing has changed since issue-1")

    press(form, "{text_key}Nwy\tGas{publish_keys}", "need a review")
    expect notices(2) == []
    press(form, "{text_key}{review}y{publish_keys}", "in issue-2")
    expect notices(2) is [cy, en]
      and cy.ends_with("Rheswm: Nwy\n")
      and en.ends_with("Reason: Gas\n")
    expect notices(1) == first
  })
}

test "if the disk fails at any point, both notices appear or neither does" with scenarios {
  in_office(() => {
    form = open_closure(sample_draft())
    set_disk_fault(:error_after(each(0..32)), optional: true)
    press(form, publish_keys, "Publish")
    wait(1s)
    expect notices(1).size == 2 or (notices(1) == [] and screen(form).contains("Publishing failed"))
    expect short_notices(1).size == notices(1).size

    set_disk_fault(:ok)
    press(form, publish_keys, "issue-1.")
    expect notices(1).size == 2 and notices(2) == []
  })
}

test "going back to an earlier issue's wording makes a new issue" with scenarios {
  in_office(() => {
    form = open_closure(plain_draft())
    press(form, publish_keys, "in issue-1")
    last_day = facts_key + "\t".repeat(Int(Fact.end_date))
    press(form, "{last_day}{backspace.repeat(8)}16/4/2027{publish_keys}", "in issue-2")
    press(
      form,
      "{last_day}{backspace.repeat(9)}9/4/2027{publish_keys}",
      "Published both notices in issue-3.",
    )
    expect files_in("closure/issue-3").size == 4
    expect notices(3) == notices(1) and short_notices(3) == short_notices(1)
    expect notices(2)[0].contains("16 Ebrill")
  })
}
