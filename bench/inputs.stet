// Builds the lists that the benchmark, the tests and the scripts share.
import coarse { Item }
import math { tau }
import random

pub fn line(count: Size) -> List<Item> { List.filled_by(count, at => Item { position: [F64(at)] }) }

// The pixels are listed row by row.
pub fn picture(width: Size, height: Size) -> List<Item> {
  List.filled_by(width * height, at => Item { position: pixel_position(at, width) })
}

pub fn pixel_position(at: Int, width: Size) -> List<F64> { [F64(at % width), F64(at / width)] }

// Random points in a unit cube, which are the same at each call.
pub fn cloud(count: Size, dimensions: Size) -> List<Item> {
  var rng = random.new(1)
  List.filled_by(count, _ => Item { position: List.filled_by(dimensions, _ => rng.float()) })
}

// Four parameters go 0, 1, 2 and so on, but the fourth ends with `last`. Importance halves at each
// step of the fourth.
pub fn sweep(values: Size, last: Int) -> List<Item> {
  List.filled_by(values.pow(4), at => {
    steps = [3, 2, 1, 0].map(power => at / values.pow(power) % values)
    var position = steps.map(step => F64(step))
    if steps[3] == values - 1 { position[3] = F64(last) }
    Item { position, importance: F64(0.5).powi(steps[3]) }
  })
}

// A grid of magnitudes and angles, whose importance grows outward from e^-steepness to about 1.
pub fn rings(count: Size, angles: Size, steepness: F64 = 700.0) -> List<Item> {
  List.filled_by(count, at => Item {
    position: ring_position(at, count, angles),
    importance: (steepness * (F64(at) / F64(count) - 1.0)).exp(),
  })
}

// The magnitudes of `count` points span four decades, and each comes at this many angles.
pub fn ring_position(at: Int, count: Size, angles: Size) -> List<F64> {
  radius = F64(10).pow(4.0 * F64(at / angles * angles) / F64(count))
  angle = tau * F64(at % angles) / F64(angles)
  [radius * angle.cos(), radius * angle.sin()]
}

// From 1 down to 1e-6.
pub fn log_spaced(count: Size) -> List<Item> {
  List.filled_by(count, at => Item { position: [F64(10).pow(-6.0 * F64(at) / F64(count))] })
}

// It moves for half of its frames, and then stands still.
pub fn shot(count: Size) -> List<Item> {
  List.filled_by(count, at => Item { position: [F64(min(at, count / 2))] })
}

// Random points in 12 dimensions, of which item 1 is a near copy of item 0.
pub fn near_copy(count: Size) -> List<Item> {
  var items = cloud(count, 12)
  items[1] = items[0]
  items[1].position[0] *= 1.01
  items
}

pub fn indexes_below(count: Size) -> List<Int> { List.filled_by(count, at => at) }
