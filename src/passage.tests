fn reviewed_passage() -> Passage {
  var passage = Passage.new()
  passage.write(:welsh, "Gwaith nwy.")
  passage.write(:english, "Gas works.")
  expect passage.status() == :both_edited
  expect passage.review()
  passage
}

test "editing one language makes the other stale until it's reviewed" {
  language = each(Language.all)
  var passage = reviewed_passage()
  passage.write(language, "Something else.")
  expect passage.status() == :stale(language.other()) and passage.needs_translator()
  expect passage.review() and not passage.needs_translator()
}

test "editing the partner too isn't a review" {
  var passage = reviewed_passage()
  passage.write(:english, "Water works.")
  passage.write(:welsh, "Gwaith dŵr.")
  expect passage.status() == :both_edited and passage.needs_translator()
}

test "going back to the reviewed wording needs no second review" {
  var passage = reviewed_passage()
  passage.write(:english, "Gas works!")
  passage.write(:english, "Gas works.")
  expect passage.status() == :reviewed
}

test "a passage in one language can't be reviewed" {
  var passage = reviewed_passage()
  passage.write(:welsh, each("", " \n", "\u{a0}"))
  expect not passage.review() and passage.status() == :missing(:welsh)
}

test "a passage that's cleared in both languages is no longer used" {
  var passage = reviewed_passage()
  for language in Language.all { passage.write(language, "") }
  expect passage.status() == :unused and not passage.needs_translator()
}
