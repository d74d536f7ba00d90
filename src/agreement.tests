// Follows a passage to each place where its languages are compared: the review, publication and the
// translator's list.
import ./approval
import ./comparison { is_accepted }
import ./draft { Draft }
import ./samples { plain_draft, reviewed, sample_tables }

const phases = "Phase 1 - April 5\nPhase 2 - April 12\nPhase 3 - May 5"

test "a date doesn't take the number of its phase or its bus" {
  gap = each(" - ", "\n")
  (welsh, english, is_faithful) = each(
    ("Cam 1 - Ebrill 5\nCam 2 - Ebrill 12\nCam 3 - Mai 12", phases, false),
    ("Cam 1 - 5 Ebrill\nCam 2 - 12 Ebrill\nCam 3 - 5 Mai", phases, true),
    ("Bws 5 - 9 Ebrill", "Bus 5 - April 9", true),
    ("Bws 9 - 5 Ebrill", "Bus 5 - April 9", false),
    ("Cam 1 - Mawrth 6 Ebrill", "Phase 1 - Tuesday 6 April", true),
  )
  expect is_accepted(welsh.replace(" - ", gap), english.replace(" - ", gap)) == is_faithful
}

test "the dates that differ in a list of phases are named" {
  gap = each(" - ", "\n")
  welsh = "Cam 1 - Ebrill 5\nCam 2 - Ebrill 12\nCam 3 - Mai 12"
  other = reviewed(welsh.replace(" - ", gap), phases.replace(" - ", gap))
  expect approval.problems(Draft { ..plain_draft(), other }, sample_tables())
      .map(problem => problem.describe())
    == ["only the Welsh has 'Mai 12'; only the English has 'May 5'"]
}

test "a date may have hyphens, or wrap over one line break, but not over a blank line" {
  expect is_accepted("Ar 5 Ebrill 2027.", each("On 5-Apr-2027.", "On 5\nApril 2027."))
  expect is_accepted("5 - 9 Ebrill", "5 to 9 April")
  expect is_accepted("5 Ebrill - 9 Mai", "April 5 - May 9")
  expect not is_accepted("Ar 5\nEbrill a 6\nMai", "On 6\nApril and 5\nMay")
  expect not is_accepted("Ar 5 Ebrill", "On 5\n\nApril")
}
