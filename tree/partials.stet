// Keeps the partial picks, and searches them for one that an entry missed.
part of tree

// A pick that only updated the entries whose squared distance from it is under `reach`.
pub data Partial { index: Size, position: List<F64>, reach: F64 }

// A squared distance from a point, and the partial pick that's that far away, if one was found.
pub data Neighbor { squared: F64, index: Size? = none }

// What a node knows about the partial picks under it: a box around them, and their shortest reach.
// The node's own box would make them seem as near as its waiting entries are.
data Footprint { bounds: Bounds, shortest_reach: F64 }

// Records a pick in the leaf that the address leads to.
pub fn Tree.add_partial(edit self, address: Address, take partial: Partial) {
  proved require is_point(partial.position) and partial.position.size == @dimensions()
  proved require partial.reach >= 0.0
  claim is_permutation(@partials(), (old self).partials() + [old partial])
  claim identical(@entries(), (old self).entries()) and identical(@landmarks, old @landmarks)
  claim @dimensions() == (old self).dimensions()
  claim @height == old @height
  decreases @height

  if edit @footprint is some(footprint) {
    footprint.bounds.include(partial.position)
    footprint.shortest_reach = min(footprint.shortest_reach, partial.reach)
  } else {
    @footprint = Footprint {
      bounds: Bounds.of_point(partial.position),
      shortest_reach: partial.reach,
    }
  }

  match edit @contents {
    :leaf(_, partials) => partials.push(partial)
    :branch(lower, upper) => {
      if address.points_to(lower, @height) {
        lower.add_partial(address, partial)
      } else {
        upper.add_partial(address, partial)
      }
    }
  }
}

// Looks for the nearest pick that didn't reach an entry at this point, and is nearer than the
// entry's stored distance says. If it finds none, that distance is true.
pub fn Tree.nearest_missed(self, point: [F64], squared: F64) -> Neighbor {
  proved require @is_in_space(point) and squared >= 0.0
  claim improves_on(result, Neighbor { squared }, @partials(), point)

  @search(point, @least_missed(point, squared), Neighbor { squared })
}

fn Tree.search(self, point: [F64], least: F64, known: Neighbor) -> Neighbor {
  proved require @is_in_space(point) and known.squared >= 0.0
  proved require is_least_missed(least, @partials(), point, known.squared)
  claim improves_on(result, known, @partials(), point)
  decreases @height

  if least >= known.squared { return known }

  match @contents {
    :leaf(_, partials) => {
      var nearest = known
      for at, partial in partials {
        invariant improves_on(nearest, known, partials[..at], point)

        squared = squared_distance(point, partial.position)
        if squared < nearest.squared { nearest = Neighbor { squared, index: partial.index } }
      }

      nearest
    }

    :branch(lower, upper) => {
      to_lower = lower.least_missed(point, known.squared)
      to_upper = upper.least_missed(point, known.squared)
      if to_lower <= to_upper {
        upper.search(point, to_upper, lower.search(point, to_lower, known))
      } else {
        lower.search(point, to_lower, upper.search(point, to_upper, known))
      }
    }
  }
}

// No pick here that has a reach under `limit` is nearer to the point than this squared distance.
fn Tree.least_missed(self, point: [F64], limit: F64) -> F64 {
  proved require @is_in_space(point) and limit >= 0.0
  claim is_least_missed(result, @partials(), point, limit)

  footprint = @footprint else return F64.infinity()
  if footprint.shortest_reach < limit {
    footprint.bounds.squared_distance(point)
  } else {
    F64.infinity()
  }
}

// The claims are written in terms of these definitions, which are never compiled.

// `found` is `known` or a nearer pick, and any pick that's nearer still has reached the point.
pub spec fn improves_on(
  found: Neighbor,
  known: Neighbor,
  partials: [Partial],
  point: [F64],
) -> Bool {
  0.0 <= found.squared
    and is_least_missed(found.squared, partials, point, found.squared)
    and (identical(found, known)
      or (found.squared < known.squared and any partial in partials {
        found.index == partial.index and found.squared == squared_apart(point, partial.position)
      }))
}

spec fn is_least_missed(least: F64, partials: [Partial], point: [F64], limit: F64) -> Bool {
  every partial in partials {
    limit <= partial.reach or least <= squared_apart(point, partial.position)
  }
}

spec fn is_footprint(footprint: Footprint?, partials: [Partial], dimensions: Int) -> Bool {
  found = footprint else return partials.is_empty()
  not partials.is_empty()
    and found.bounds.fits(dimensions)
    and found.shortest_reach >= 0.0
    and every partial in partials {
      found.bounds.holds(partial.position) and found.shortest_reach <= partial.reach
    }
}
