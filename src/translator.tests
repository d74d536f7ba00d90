import ./samples { sample_draft, sample_tables, tables_with }

test "the list has stale passages, missing ones and new places, each just once" {
  var given = Draft { ..sample_draft(), streets: "Pool Street", diversions: "Pool Street, Bala" }
  given.reason.write(:english, "Gas works.\nThey take 3 days.")
  given.other.write(:welsh, "Ffoniwch 101.")
  expect list(given, sample_tables()) == """
    For the translator: road closure 2027/014

    1. Reason: the Welsh is stale, as the English was edited.
       Welsh:       Gwaith nwy.
       English:     Gas works.
                    They take 3 days.
       English was: Gas works.
       Note:        only the English has '3'

    2. Other information: the English is missing.
       Welsh:       Ffoniwch 101.

    3. Place name: add 'Pool Street' to places.csv, in both languages.

    """
}

test "a passage's note gives the order of its times along with any other difference" {
  var given = sample_draft()
  given.other.write(:welsh, "Bws 5, 8yh-8yb.")
  given.other.write(:english, "Buses, 8am-8pm.")
  expect list(given, sample_tables()).ends_with(
    "the times are in a different order, or aren't given as often; only the Welsh has '5'\n"
  )
}

test "a template whose languages disagree is on the list" {
  expect list(sample_draft(), tables_with(:templates, "Act,Act 1984,Deddf 1948"))
    .contains("1. Act: only the Welsh has '1948'; only the English has '1984'.")
}

test "what an officer can mend isn't on the list" {
  expect list(Draft { streets: "Church Street", start_date: "soon" }, sample_tables())
    == "For the translator: road closure\n\nNothing needs a translator.\n"
}
