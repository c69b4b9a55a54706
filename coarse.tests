// How the items are divided into halves. The public calls are tested in tests/.

fn at_points(points: [List<F64>]) -> List<Item> { points.map(position => Item { position }) }

test "each group is halved across its own widest axis, and the lower half gets the middle item" {
  // By y, the lower half is 1 and 0, which are farther apart by x.
  expect indexes_by_halves(at_points([[0.0, 1.0], [2.0, 0.0], [1.0, 9.0]])) == [0, 1, 2]
  expect indexes_by_halves(at_points([[0.0, 5.0], [1.0, 0.0], [2.0, 9.0]])) == [1, 0, 2]
}

test "of axes that are equally wide, the first is halved" {
  expect indexes_by_halves(at_points([[1.0, 0.0], [0.0, 1.0]])) == [1, 0]
}

test "items that are level on the widest axis line up by position, and then by index" {
  points: List<List<F64>> = [[1.0, -0.0], [0.0, 9.0], [0.0, 0.0], [1.0, 0.0]]
  expect indexes_by_halves(at_points(points)) == [2, 0, 3, 1]
  expect indexes_by_halves(at_points([[], [], []])) == [0, 1, 2]
  expect indexes_by_halves([]).is_empty()
}
