fn pile_of(typed: Str, has_comma: Bool = false) -> Pile? { read_pile(typed, has_comma)?.pile() }

test "any pile reads with any sign, with or without spaces" (pile: Pile) {
  for sign in ["*", "x", "X", "×"] {
    for gap in ["", " ", "\u{a0} "] {
      expect pile_of("{gap}{pile.length}{gap}{sign}{gap}{pile.count}{gap}") == pile
    }
  }
}

test "a count is a whole number from 1 to 30" {
  for count in -2..100 {
    expect (pile_of("30*{count}") is not none) == (1 <= count <= 30)
  }

  for count in ["", "2.5", "2,5", "+2", "1e1", "1 2", "2*2", "*2", "2x", "9".repeat(40)] {
    expect read_pile("30*{count}", each(false, true)) == TypedPile { length: 30, count: none }
  }
}

test "a bad length makes no pile" {
  for length in ["", "0", "-3", "1000", "30.55", "3o", "3 0", "24,5"] {
    expect read_pile("{length}*2", false) == TypedPile { length: none, count: 2 }
  }
}

expect read_pile("30", false) is none and read_pile("", false) is none
expect pile_of("24,5*12", has_comma: true) == Pile { length: 24.5, count: 12 }
expect pile_of("٢٤٫٥×١٢") == Pile { length: 24.5, count: 12 }
