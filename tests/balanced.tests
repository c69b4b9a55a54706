// Balanced ties, on cases that were worked out by hand.
import coarse { Item, Pick }
import /bench/inputs { picture }
import ./helpers { distances, indexes }

test "each level of an even line is filled from its two halves in turn" {
  picks = coarse.order_by_index(9, ties: :balanced)
  expect indexes(picks) == [0, 8, 4, 6, 2, 5, 3, 7, 1]
  expect distances(picks) == [8.0, 4.0, 2.0, 2.0, 1.0, 1.0, 1.0, 1.0, 0.0]
}

test "a balanced run can be stopped and resumed" {
  expect indexes(coarse.order_by_index(9, limit: 4, ties: :balanced)) == [0, 8, 4, 6]
  expect indexes(coarse.order_by_index(9, [0, 8, 4, 6], ties: :balanced)) == [2, 5, 3, 7, 1]
}

test "ties go to the lowest unless a call asks otherwise" {
  expect indexes(coarse.order_by_index(9)) == [0, 8, 4, 2, 6, 1, 3, 5, 7]
  expect coarse.order_by_index(9, ties: :lowest) == coarse.order_by_index(9)
}

test "finished items count as done" {
  picks = coarse.order_by_index(8, finished: [0, 1, 3, 6], ties: :balanced)
  expect indexes(picks) == [4, 5, 2, 7]
  expect distances(picks) == [1.0, 1.0, 1.0, 0.0]
}

test "the more important of two equal products wins, though its half has more done" {
  importance: List<F64> = [1.0, 1.0, 1.0, 2.0, 1.0, 1.0, 1.0, 0.0]
  picks = coarse.order_by_index(8, [0, 1, 4], importance, ties: :balanced)
  expect indexes(picks) == [3, 6, 5, 2, 7]
  expect distances(picks) == [3.0, 1.0, 1.0, 1.0, 0.0]
}

test "keys are halved by their values, wherever they are in the list" {
  picks = coarse.order_by_key([40.0, 0.0, 30.0, 10.0, 20.0], ties: :balanced)
  expect indexes(picks) == [1, 0, 4, 2, 3]
  expect distances(picks) == [40.0, 20.0, 10.0, 10.0, 0.0]
}

test "items at one position, or with no coordinates, are halved by index" {
  by_key = coarse.order_by_key(List.filled(5, 5.0), ties: :balanced)
  expect indexes(by_key) == [0, 3, 2, 4, 1]
  expect distances(by_key) == List.filled(5, 0.0)
  expect coarse.order(List.filled(5, Item { position: [] }), ties: :balanced) == by_key
}

test "a small picture" {
  expect indexes(coarse.order(picture(3, 4), ties: :balanced))
    == [0, 11, 2, 6, 4, 7, 1, 10, 3, 9, 5, 8]
}

test "the first pick is a tie too, and the widest axis settles it" {
  points: List<List<F64>> = [[0.0, 5.0], [1.0, 0.0], [2.0, 9.0]]
  items = points.map(position => Item { position })
  picks = coarse.order(items, ties: :balanced)
  expect indexes(picks) == [1, 2, 0]
  expect distances(picks) == [F64(82).sqrt(), F64(20).sqrt(), 0.0]
  expect indexes(coarse.order(items, ties: :lowest)) == [0, 1, 2]
}

test "a stopped sweep has as many picks in each quarter" {
  picks = coarse.order_by_index(1025, limit: 48, ties: :balanced)
  (low, high) = each((0, 256), (257, 512), (513, 768), (769, 1024))
  expect picks.count(pick => low <= pick.index <= high) == 12
  expect picks.last() == Pick { index: 976, worst_distance: 16.0 }
}

fn picks_by_quarter(step: F64) -> List<Int> {
  keys = List.filled_by(1025, at => F64(at) * step)
  picks = coarse.order_by_key(keys, limit: 768, ties: :balanced)
  quarters = [(0, 256), (257, 512), (513, 768), (769, 1024)]
  quarters.map(((low, high)) => picks.count(pick => low <= pick.index <= high))
}

test "keys in steps of 0.1 leave a run lopsided, and whole numbers don't" {
  expect picks_by_quarter(0.1) == [256, 218, 166, 128]
  expect picks_by_quarter(1.0) == [192, 192, 192, 192]
}

test "a picture that's stopped halfway has as many picks in each band" {
  var bands = List.filled(4, 0)
  for pick in coarse.order(picture(640, 360), limit: 115_200, ties: :balanced) {
    bands[pick.index % 640 / 160] += 1
  }

  expect bands == [28_800, 28_800, 28_800, 28_800]
}

test "lists with nothing to balance" {
  expect coarse.order([], ties: :balanced).is_empty()
  expect coarse.order_by_index(1, ties: :balanced) == [Pick { index: 0, worst_distance: 0.0 }]
  expect coarse.order_by_index(2, finished: [0, 1], ties: :balanced).is_empty()
  expect coarse.order_by_index(9, limit: 0, ties: :balanced).is_empty()
}
