fn after_molting(ticks: Int) -> Coat {
  var coat = Coat.brown()
  for _ in 0..ticks { coat.molt() }
  coat
}

test "a patch turns white on every eighth tick" {
  expect [0, 7, 8, 15, 16].map(ticks => after_molting(ticks).white_count()) == [0, 0, 1, 1, 2]
}

test "the molt goes from the ears and feet to the back, and then stops" {
  parts = [0, 5, 6, 10, 16, 23, 31, 39].map(count => Coat.with_white(count).turning_part()?.name)
  expect parts == ["ears", "ears", "feet", "face", "rump", "flanks", "back", "back"]
  expect not after_molting(319).is_all_white()
  expect after_molting(500).white_count() == 40 and after_molting(500).turning_part() is none
}
