fn missing(word: Str, before: Size) -> Correction {
  Correction { labels: [:missing_word], insert: Insertion { word, before } }
}

test "positions refer to the answer as it was written" {
  moved = Correction {
    labels: [:misplaced_word, :wrong_ending],
    remove: 1,
    insert: Insertion { word: "rojo", before: 3 },
  }

  all = [Correction { labels: [:extra_word], remove: 0 }, missing("un", 2), moved]
  expect apply(all, ["pues", "roja", "coche"]) == ["un", "coche", "rojo"]
  expect total_penalty(all) == 28
}

test "words inserted at one position keep their order" {
  expect apply([missing("un", 0), missing("coche", 0)], []) == ["un", "coche"]
}
