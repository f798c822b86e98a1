fn whole_number(number: Int) -> Fraction { Fraction.zero().plus(number, 1) }

test "each limit keeps the densest level from before it was passed" {
  var choices = Choices.new()
  choices.consider(1, 3, whole_number(5))
  choices.consider(2, 4, whole_number(2))
  choices.consider(3, 6, whole_number(5))
  choices.consider(4, 7, whole_number(1))
  expect [2, 3, 4, 5, 6, 7, 8].map(limit => choices.densest_within(limit)) == [0, 1, 1, 1, 3, 3, 3]
  expect choices.densest() == 3
}
