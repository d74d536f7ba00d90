fn small_grammar() -> Grammar {
  Grammar {
    triggers: Map.of_pairs([
      ("i", Trigger { mutation: "soft", with_article: "i'r" }),
      ("o", Trigger { mutation: "soft" }),
      ("yn", Trigger { mutation: "nasal" }),
    ]),
    mutations: Map.of_pairs([
      (
        "soft",
        Map.of_pairs([("b", "f"), ("c", "g"), ("g", ""), ("l", "x"), ("rh", "r"), ("t", "d")]),
      ),
      ("nasal", Map.of_pairs([("b", "m"), ("c", "ngh"), ("d", "n"), ("t", "nh")])),
    ]),
    exceptions: [
      Exception { name: "Tesco" },
      Exception { name: "Tesco Bach", becomes: "Desco Fach" },
      Exception { name: "Bodedern", after: "o" },
      Exception { name: "Tesco", after: "yn", becomes: "Siop Tesco" },
    ],
    joins: Map.of_pairs([(("yn", "m"), "ym"), (("yn", "ng"), "yng")]),
  }
}

fn joined(start: Str, name: Str) -> Text { small_grammar().phrase(start, name) }

test "a name changes only straight after a trigger" {
  expect joined("ewch i ", "Caernarfon") == "ewch i Gaernarfon"
  expect joined("(i ", "Bangor") == "(i Fangor"
  expect joined("heb groesi ", "Bangor") == "heb groesi Bangor"
  expect joined("i: ", "Bangor") == "i: Bangor" and joined("", "Bangor") == "Bangor"
}

test "any kind of space can come between a trigger and its name" {
  gap = each("  ", "\u{a0}", "\n")
  expect joined("yn{gap}", "Bangor") == "ym{gap}Mangor"
}

test "a pair isn't mistaken for its first half" {
  expect joined("i ", "Rhuthun") == "i Ruthun"
  expect joined("i ", "Llanelli") == "i Llanelli"  // This table has a row for l, and none for ll.
  expect joined("i ", "Chwilog") == "i Chwilog" and joined("yn ", "Ddôl") == "yn Ddôl"
  expect joined("yn ", "Theatr Clwyd") == "yn Theatr Clwyd"
}

test "capitals stay where they belong" {
  expect joined("i ", "Gŵyr") == "i Ŵyr" and joined("i ", "Glan Conwy") == "i Lan Conwy"
  expect joined("Yn ", "Caerdydd") == "Yng Nghaerdydd"
  expect joined("YN ", "CAERDYDD") == "YNG NGHAERDYDD"
  expect joined("i ", "canol y dref") == "i ganol y dref"
}

test "the word before changes to suit the letter that ends up after it" {
  expect joined("yn ", "Bangor") == "ym Mangor" and joined("yn ", "Machynlleth") == "ym Machynlleth"
  expect joined("yn ", "Dolgellau") == "yn Nolgellau"
}

test "the most exact exception wins, and only on whole words" {
  expect joined("i ", "Tesco") == "i Tesco" and joined("i ", "TESCO Extra") == "i TESCO Extra"
  expect joined("i ", "Tesco Bach Isaf") == "i Desco Fach Isaf"
  expect joined("yn ", "Tesco") == "yn Siop Tesco"
  expect joined("o ", "Bodedern") == "o Bodedern" and joined("i ", "Bodedern") == "i Fodedern"
  expect joined("i ", "Tescoed") == "i Descoed"
  expect joined("ger ", "Tesco Bach") == "ger Tesco Bach"
}

test "the order of the exceptions doesn't matter" {
  var rules = small_grammar()
  for last in reverse 1..rules.exceptions.size { rules.exceptions.swap(last, each(0..=last)) }
  expect rules.mutate("yn", "Tesco Extra") == "Siop Tesco Extra"
  expect rules.mutate("yn", "Tesco Bach") == "Desco Fach" and rules.mutate("i", "Tesco") == "Tesco"
}

test "a fixed name keeps its first letter, and no longer name does" {
  rules = Grammar { ..small_grammar(), fixed: Set.of(["Castle Street"]) }
  word = each("i", "o", "yn")
  expect rules.phrase("{word} ", "Castle Street") == "{word} Castle Street"
  expect rules.mutate("i", "Castle Street North") == "Gastle Street North"
}

test "an exception wins over a fixed name, wherever it fits" {
  rules = Grammar { ..small_grammar(), fixed: Set.of(["Tesco Bach", "Tesco Lane"]) }
  expect rules.mutate("i", "Tesco Bach") == "Desco Fach"
  expect rules.mutate("yn", "Tesco Lane") == "Siop Tesco Lane"
  expect rules.mutate("i", "Tesco Lane") == "Tesco Lane"
}

test "a road number never changes" { expect joined("i ", "B4366") == "i B4366" }

test "a name's article joins the word before it, or loses its capital" {
  expect joined("i ", "Y Bala") == "i'r Bala" and joined("I ", "Yr Wyddgrug") == "I'r Wyddgrug"
  expect joined("yn ", "Y Bala") == "yn y Bala" and joined("Corwen, ", "Y Bala") == "Corwen, y Bala"
  expect joined("Tref: ", "Y Bala") == "Tref: Y Bala" and joined("i ", "Ynys Môn") == "i Ynys Môn"
}

test "any name can follow any text" (start: Text, name: Text) {
  expect joined("{start}; ", name) == "{start}; {name}"
  expect joined("{start} i ", name).starts_with("{start} i")
}
