test "four marks add up" {
  expect Marks(1, 2, 4, 8).total() == 15
  expect Marks(10, 10, 10, 10).total() == 40
}

test "a zero is a mark, and a blank isn't" {
  expect Marks(0, 0, 0, 0).total() == 0
  expect Marks(9, 9, 0, 9).total() == 27
  expect Marks(9, 9, none, 9).total() is none
  expect Marks(0, none, 3, none).blanks() == [:method, :interview]
}

test "only a higher total outscores" {
  expect Marks(5, 5, 5, 6).outscores(Marks(5, 5, 5, 5))
  expect not Marks(5, 5, 4, 6).outscores(Marks(5, 5, 5, 5))
  expect not Marks(9, 9, 9, none).outscores(Marks(0, 0, 0, 0))
  expect not Marks(9, 9, 9, 9).outscores(Marks(0, 0, 0, none))
}

test "marks differ only where both have been given" {
  (one, other) = (Marks(5, 6, none, 0), Marks(5, 7, 3, 1))
  expect Criterion.all.filter(each => one.differs_from(other, each)) == [:method, :interview]
}
