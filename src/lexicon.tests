import ./samples { tables_with }

const more_places = "Porth,Porth\nBorth,Borth\nthe bypass,Y Ffordd Osgoi\n"

// Returns what the longest name at the second word can mean, with places by their English names.
fn second_word(text: Str, language: Language = :welsh) -> List<Text> {
  known = tables_with(:places, more_places).lexicon
  found = known.match_at(words.split(text), 1, language) else return []
  Set.of(found.meanings.map(meaning => match meaning {
    :place(place) => place.english
    else => "{meaning}"
  })).keys()
}

test "a place is known in each of its forms" {
  expect second_word(each("ger Caerdydd", "i Gaerdydd", "yng Nghaerdydd", "a CHAERDYDD"))
    == ["Cardiff"]
  expect second_word(each("i'r Stryd Fawr", "ar Stryd Fawr", "on High Street")) == ["High Street"]
  expect second_word("i'r Wyddgrug") == ["Mold"] and second_word("ger Maes parcio") == []
}

test "the longest name wins, and no name spans a comma" {
  expect second_word("on Holyhead Road") == ["Holyhead Road"]
  expect second_word("to Holyhead, Road") == ["Holyhead"]
}

test "a name needs a capital, unless it's listed with none" {
  expect second_word("some mold") == [] and second_word("on the bypass") == ["the bypass"]
}

test "a name that's also another's mutation is in doubt only after a Welsh trigger" {
  expect second_word("i Borth") == ["Borth", "Porth"]
  expect second_word("ger Borth") == ["Borth"] and second_word("at Borth", :english) == ["Borth"]
}

test "Mawrth is March or Tuesday" {
  expect second_word("ym Mawrth").size == 2
  expect second_word("ar ddydd Mawrth") == second_word("on Tuesdays")
  expect second_word("ym mis Mawrth") == second_word("in March")
}
