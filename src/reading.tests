fn split(text: Str) -> Named { split_named(text, "a thing", "usage") }

test "a named line is cut at its first colon and at each semicolon, whatever the spacing" {
  named = split(each("r: A -> B:C; k 1;", "\t r :A  ->\tB:C ;k 1 ; "))
  expect named.name == "r"
  expect named.parts.map(words => words.join(",")) == ["A,->,B:C", "k,1", ""]
}

test "a named line needs a colon, with one word before it" {
  expect split("r A -> B") fails Mistake { message: "usage" }
  expect split(each(": A", "r s: A")) fails Mistake {
    message: "a thing's name is one word, before the colon",
  }
}
