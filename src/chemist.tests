fn ruling(sample: Int, action: Str, decision: Decision, after: Minutes) -> Ruling {
  Ruling { doubt: Doubt { sample: SampleId(sample), action }, decision, after }
}

test "a doubt takes the first line that's left for its sample and action" {
  others: List<Ruling> = [ruling(1, "heat", :discard, 0), ruling(0, "cool", :discard, 0)]
  own: List<Ruling> = [ruling(0, "heat", :redo, 9), ruling(0, "heat", :happened, 0)]
  var chemist = Chemist.new(others + own)
  for i, expected in own {
    chemist.ask(100 * i, expected.doubt)
    expect chemist.give_ruling(100 * i + expected.after - 1) is none
    expect chemist.give_ruling(100 * i + expected.after) == expected
  }

  chemist.ask(200, own[0].doubt)
  expect not chemist.has_ruling_on_its_way() and chemist.given == own and chemist.unused == others
}

test "rulings in the same minute go in the order of the samples" {
  lines: List<Ruling> = [ruling(1, "heat", :redo, 5), ruling(0, "heat", :redo, 2)]
  var chemist = Chemist.new(lines)
  chemist.ask(10, lines[0].doubt)
  chemist.ask(13, lines[1].doubt)
  expect chemist.give_ruling(15) == lines[1] and chemist.give_ruling(15) == lines[0]
}
