// Who wins a tie, for the slow models to use. It follows the steps that README.md gives under
// "Balanced ties", and shares no code with the package.
import coarse { Ties }

// `tied` has the indexes of the best items, and `left` of all those that aren't done.
pub fn winner(ties: Ties, positions: [List<F64>], tied: [Size], left: [Size]) -> Size {
  if ties is :lowest {
    return tied.min_by(index => (positions[index][..], index)) else panic("nothing is tied")
  }

  if tied is [only] { return only }

  (is_tied, is_left) = (Set.of(tied), Set.of(left))
  var group = List.filled_by(positions.size, index => Size(index))
  while group.size > 1 {
    (lower, upper) = halves(positions, group)
    group = if not upper.any(index => is_tied.has(index)) {
      lower
    } else if not lower.any(index => is_tied.has(index)) {
      upper
    } else {
      done_above = upper.count(index => not is_left.has(index))
      done_below = lower.count(index => not is_left.has(index))
      if done_above < done_below { upper } else { lower }
    }
  }

  group[0]
}

fn halves(positions: [List<F64>], group: [Size]) -> (List<Size>, List<Size>) {
  widths = List.filled_by(positions[0].size, axis => {
    coordinates = group.map(index => positions[index][axis])
    (coordinates.max() else 0.0) - (coordinates.min() else 0.0)
  })

  var line = match widths.find_where(width => widths.all(other => other <= width)) {
    some(axis) => group.sorted_by(index => (positions[index][axis], positions[index][..], index))
    none => group.sorted()
  }

  upper = line.split_off(line.size - line.size / 2)
  (line, upper)
}
