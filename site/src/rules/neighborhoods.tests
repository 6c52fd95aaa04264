test "a neighborhood is the same whatever its case, accents and spaces" {
  expect area_of(" Médina ") == area_of("MEDINA")
  expect area_of("Médina") != area_of("Yoff")
}

type Word = grand | yoff | medina

table Gap       | text: Str {
  space         | " "
  spaces        | "   "
  no_break      | "\u{a0}"
  hyphen        | "-"
  spaced_hyphen | " - "
}

fn spelled(words: [(Word, Gap)]) -> Text {
  words.map(((word, gap)) => "{word.name}{gap.text}").join("")
}

test "two names are one neighborhood just when they have the same words" (
  words: List<(Word, Gap)>,
  other: List<(Word, Gap)>,
) {
  expect area_of(spelled(words)) == area_of(words.map(it => it.0.name.upper_ascii()).join(" "))
  expect (area_of(spelled(words)) == area_of(spelled(other)))
    == (words.map(it => it.0) == other.map(it => it.0))
}
