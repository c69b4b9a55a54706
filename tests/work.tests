// Long lists have to be ordered in about n log n time, whatever their importances are. A test
// counts CPU time in steps, so these limits don't depend on the machine.
import coarse { Item }
import tasks

const side = 250
const count = side * side

// An item takes about 5us with equal importances, and 100us with the steepest, in a picture.
const time_per_item = 120us

fn expect_quick(items: [Item]) {
  limits = tasks.Limits { cpu: :total(time_per_item * items.size) }
  expect tasks.isolated(limits: limits, () => coarse.order(items).size) == items.size
}

test "a picture that matters most at its center" {
  expect_quick(List.filled_by(count, at => {
    (x, y) = (F64(at % side - side / 2), F64(at / side - side / 2))
    Item { position: [x, y], importance: (-(x * x + y * y) / 100.0).exp() }
  }))
}

test "a fine sweep that matters, beside a coarse one that doesn't" {
  fine = List.filled_by(count / 2, at => Item { position: [-F64(at) / F64(count)] })
  expect_quick(
    fine + List.filled_by(count / 2, at => Item { position: [F64(at)], importance: 0.0 })
  )
}
