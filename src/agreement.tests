// Follows a passage to each place where its languages are compared: the review, publication and the
// translator's list.
import ./approval
import ./comparison { is_accepted }
import ./draft { Draft }
import ./samples { plain_draft, reviewed, sample_tables, tables_with }

test "the groups of a number have to be in the same order" {
  expect not is_accepted("Ffoniwch 0300 123 321.", "Call 0300 321 123.")
  expect is_accepted("Ffoniwch 0300 123 321.", "Call (0300) 123 321.")
  expect not is_accepted("Ar 5 / 4 / 2027.", "On 4 / 5 / 2027.")
}

test "a time, a date or a list isn't part of the number beside it" {
  expect is_accepted("Ffoniwch 0300 123 321 9yb-5yp.", "From 9am to 5pm, call 0300 123 321.")
  expect is_accepted("Ar 5 Mai 2027 12 bws.", "12 buses on 5 May 2027.")
  expect is_accepted("Bysiau 5, 62 a 67.", "Buses 62, 5 and 67.")
}

test "a month after its day, or a weekday, needs no capital" {
  expect not is_accepted("Ar 5 ebrill.", "On 5 june.")
  expect is_accepted("Ar 5 ebrill.", "On 5 April.")
  expect not is_accepted("Ar 5 mehefin.", "On 5 may.")
  expect not is_accepted("Ar gau ddydd llun.", "Closed on friday.")
  expect is_accepted("Ar gau ddydd llun.", "Closed on Monday.")
}

test "other words with no capital are just words" {
  expect is_accepted("Gall bws 5 fod yn hwyr.", "Bus 5 may be late.")
  expect is_accepted("Gorymdaith y ffermwyr.", "The farmers' march.")
  expect is_accepted("Gweler llun 2.", "See picture 2.")
}

test "a short weekday is compared" {
  expect not is_accepted("Ar gau Sad.", "Closed Sun.")
  expect not is_accepted("Ar gau.", "Closed Sat.")
  expect is_accepted("Ar gau Llun-Gwener.", "Closed Mon-Fri.")
  expect not is_accepted("Ar gau Llun-Gwener.", "Closed Mon-Sat.")
  expect is_accepted("Ar gau Maw-Iau.", "Closed Tue-Thu.")
  expect is_accepted("Ar 5 Maw.", "On 5 March.")
}

const phases = "Phase 1 - April 5\nPhase 2 - April 12\nPhase 3 - May 5"

test "a date doesn't take the number of its phase or its bus" {
  gap = each(" - ", "\n")
  (welsh, english, is_faithful) = each(
    ("Cam 1 - Ebrill 5\nCam 2 - Ebrill 12\nCam 3 - Mai 12", phases, false),
    ("Cam 1 - 5 Ebrill\nCam 2 - 12 Ebrill\nCam 3 - 5 Mai", phases, true),
    ("Bws 5 - 9 Ebrill", "Bus 5 - April 9", true),
    ("Bws 9 - 5 Ebrill", "Bus 5 - April 9", false),
    ("Cam 1 - Mawrth 6 Ebrill", "Phase 1 - Tuesday 6 April", true),
  )
  expect is_accepted(welsh.replace(" - ", gap), english.replace(" - ", gap)) == is_faithful
}

test "the dates that differ in a list of phases are named" {
  gap = each(" - ", "\n")
  welsh = "Cam 1 - Ebrill 5\nCam 2 - Ebrill 12\nCam 3 - Mai 12"
  other = reviewed(welsh.replace(" - ", gap), phases.replace(" - ", gap))
  expect approval.problems(Draft { ..plain_draft(), other }, sample_tables())
      .map(problem => problem.describe())
    == ["only the Welsh has 'Mai 12'; only the English has 'May 5'"]
}

test "a date may have hyphens, or wrap over one line break, but not over a blank line" {
  expect is_accepted("Ar 5 Ebrill 2027.", each("On 5-Apr-2027.", "On 5\nApril 2027."))
  expect is_accepted("5 - 9 Ebrill", "5 to 9 April")
  expect is_accepted("5 Ebrill - 9 Mai", "April 5 - May 9")
  expect not is_accepted("Ar 5\nEbrill a 6\nMai", "On 6\nApril and 5\nMay")
  expect not is_accepted("Ar 5 Ebrill", "On 5\n\nApril")
}

test "a town isn't taken for a street, across a spaced hyphen or a blank line" {
  expect not is_accepted("Ffordd Caergybi ar gau", "Holyhead - Road closed")
  expect is_accepted("Caergybi - Ffordd ar gau", "Holyhead - Road closed")
  expect is_accepted(
    "Ewch drwy Gaergybi\n\nBydd arwyddion ffyrdd",
    "Go through Holyhead\n\nRoad signs will be up",
  )
}

test "a name may wrap, lose its hyphens, or be listed with a spaced one" {
  expect is_accepted("Ar Ffordd Caergybi.", "On Holyhead\nRoad.")
  expect is_accepted("Ym Metws y Coed.", "In Betws-y-coed.")
  supplied = tables_with(:places, "Quarry Road - North,Ffordd y Chwarel - Gogledd\n")
  expect is_accepted("Ar Ffordd y Chwarel - Gogledd.", "On Quarry Road - North.", supplied)
  expect not is_accepted("Ar gau.", "On Quarry Road - North.", supplied)
}
