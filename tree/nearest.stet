// Finds the nearest entry to a point. A tree of the finished items gives each waiting item its
// starting distance this way.
part of tree

// Returns the squared distance from a point to the nearest entry, or `limit` if that's less.
pub fn Tree.nearest(self, point: [F64], limit: F64) -> F64 {
  proved require @is_in_space(point) and limit >= 0.0
  claim is_nearest(result, @entries(), point, limit)
  decreases @height

  if @bounds.squared_distance(point) >= limit { return limit }

  match @contents {
    :leaf(entries, _) => {
      var nearest = limit
      for at, entry in entries {
        invariant is_nearest(nearest, entries[..at], point, limit)

        nearest = min(nearest, squared_distance(point, entry.position))
      }

      nearest
    }

    :branch(lower, upper) => {
      // Searching the nearer half first usually rules out the other.
      if lower.bounds.squared_distance(point) <= upper.bounds.squared_distance(point) {
        upper.nearest(point, lower.nearest(point, limit))
      } else {
        lower.nearest(point, upper.nearest(point, limit))
      }
    }
  }
}

// The claims are written in terms of these definitions, which are never compiled.

pub spec fn is_nearest(squared: F64, entries: [Entry], point: [F64], limit: F64) -> Bool {
  0.0 <= squared <= limit
    and (every entry in entries { squared <= squared_apart(point, entry.position) })
    and (squared == limit
      or any entry in entries { squared == squared_apart(point, entry.position) })
}
