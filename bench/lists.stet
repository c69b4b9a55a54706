// Lists in which importance or named items keep many items waiting, far from the picks.
import coarse { Item }
import math { tau }
import random

// Four parameters go 0, 1, 2 and so on, but the fourth ends with `last`. Importance halves at each
// step of the fourth.
pub fn sweep(values: Size, last: Int) -> List<Item> {
  List.filled_by(values.pow(4), at => {
    steps = [3, 2, 1, 0].map(power => at / values.pow(power) % values)
    var position = steps.map(step => F64(step))
    if steps[3] == values - 1 { position[3] = F64(last) }
    Item { position, importance: F64(0.5).powi(steps[3]) }
  })
}

// A grid of magnitudes and angles, whose importance grows outward.
pub fn rings(side: Size) -> List<Item> {
  List.filled_by(side * side, at => {
    radius = F64(10).pow(4.0 * F64(at / side) / F64(side))
    angle = tau * F64(at % side) / F64(side)
    importance = (-700.0 * (1.0 - F64(at) / F64(side * side))).exp()
    Item { position: [radius * angle.cos(), radius * angle.sin()], importance }
  })
}

// From 1 down to 1e-6.
pub fn log_spaced(count: Size) -> List<Item> {
  List.filled_by(count, at => Item { position: [F64(10).pow(-6.0 * F64(at) / F64(count))] })
}

// It moves for half of its frames, and then stands still.
pub fn shot(count: Size) -> List<Item> {
  List.filled_by(count, at => Item { position: [F64(min(at, count / 2))] })
}

// Random points in 12 dimensions, of which item 1 is a near copy of item 0.
pub fn near_copy(count: Size) -> List<Item> {
  var rng = random.new(1)
  var items = List.filled_by(count, _ => Item { position: List.filled_by(12, _ => rng.float()) })
  items[1] = items[0]
  items[1].position[0] *= 1.01
  items
}

// The indexes of the first `count` items.
pub fn opening(count: Size) -> List<Int> { List.filled_by(count, at => at) }
