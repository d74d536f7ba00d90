// Follows a passage to each place where its languages are compared: the review, publication and the
// translator's list.
import ./app { App }
import ./approval
import ./draft { Draft }
import ./samples { reviewed, sample_tables }
import ./translator

fn facts_alone() -> Draft {
  Draft {
    reference: "T1",
    streets: "Love Lane",
    town: "Bangor",
    start_date: "5/4/2027",
    end_date: "9/4/2027",
  }
}

// Whether the review is offered. A draft that was saved as reviewed has to fare the same.
fn is_accepted(welsh: Str, english: Str) -> Bool {
  supplied = sample_tables()
  var form = App { draft: facts_alone() }
  form.draft.other.write(:welsh, welsh)
  form.draft.other.write(:english, english)
  form.start_review(:other, supplied.lexicon)
  is_offered = form.dialog is not none

  saved = Draft { ..facts_alone(), other: reviewed(welsh, english) }
  expect translator.list(saved, supplied).contains("1. Other information: ") == not is_offered
  match approval.approve(saved, supplied) {
    none => expect not is_offered
    some(approved) => expect is_offered
      and approved.notice(:welsh).ends_with("\n{welsh}\n")
      and approved.notice(:english).ends_with("\n{english}\n")
  }

  is_offered
}

test "times have to be in the same order, and given as often" {
  expect not is_accepted("Ar gau o 8yh tan 8yb.", "Closed from 8am to 8pm.")
  expect is_accepted("Ar gau o 8yh tan 8yb.", "Closed from 8pm to 8am.")
  expect not is_accepted("Ar gau 20:00-06:00.", "Closed 06:00-20:00.")
  expect not is_accepted("Ar gau o 8yh. Dim bysiau o 8yh.", "Closed, with no buses, from 8pm.")
}

test "other things may change places around a time" {
  expect is_accepted(
    "Bydd 2 lôn ar gau o 9yb am 3 diwrnod.",
    "For 3 days from 9am, 2 lanes will be closed.",
  )
}
