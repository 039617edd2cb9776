fn missing(word: Str, before: Size) -> Correction {
  Correction { labels: [:missing_word], insert: Insertion { word, before } }
}

test "positions refer to the answer as it was written" {
  moved = Correction {
    labels: [:misplaced_word, :wrong_ending],
    remove: 1,
    insert: Insertion { word: "rojo", before: 3 },
  }

  all = [Correction { labels: [:extra_word], remove: 0 }, missing("un", 2), moved]
  expect apply(all, ["pues", "roja", "coche"]) == ["un", "coche", "rojo"]
  expect total_penalty(all) == 28
}

test "words inserted at one position keep their order" {
  expect apply([missing("un", 0), missing("coche", 0)], []) == ["un", "coche"]
}

fn replacing(at: Size, word: Str, before: Size, labels: List<Label>) -> Correction {
  Correction { labels, remove: at, insert: Insertion { word, before } }
}

test "a correction's labels have to say what it does" {
  answer: List<Text> = ["el", "roja"]
  ending = replacing(1, "rojo", 1, [:wrong_ending])
  extra = Correction { labels: [:extra_word], remove: 1 }
  expect check_fair([ending, replacing(0, "él", 2, [:misplaced_word, :missing_accent])], answer)
  expect check_fair([extra, replacing(0, "el", 2, [:misplaced_word])], answer)
  expect not check_fair([ending, extra], answer)
  for unfair in [
    replacing(1, "azul", 1, [:wrong_ending]),
    replacing(1, "rojo", 0, [:wrong_ending]),
    replacing(1, "rojo", 0, [:misplaced_word]),
    replacing(1, "roja", 3, [:misplaced_word]),
    Correction { labels: [:missing_accent], remove: 1 },
    Correction { labels: [:extra_word], remove: 2 },
    Correction { labels: [], insert: Insertion { word: "a", before: 0 } },
  ] {
    expect not check_fair([unfair], answer)
  }
}
