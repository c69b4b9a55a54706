// Lowers the distances that the entries store, and the nodes' ceilings, as picks come nearer.
part of tree

// Lowers the distance of each entry that's nearer to this point than to any before it, and says
// whether there was one. It leaves out those whose squared distance from the point is `reach` or
// more.
pub fn Tree.cover(edit self, point: [F64], reach: F64) -> ignorable Bool {
  proved require @is_in_space(point) and reach >= 0.0
  claim is_covered(@entries(), (old self).entries(), point, reach)
  claim identical(@partials(), (old self).partials()) and identical(@landmarks, old @landmarks)
  claim result or identical(self, old self)
  claim @dimensions() == (old self).dimensions()
  claim @height == old @height
  decreases @height

  // Going by the ceiling here would leave the stale entries that are over it uncorrected.
  greatest = @summary?.greatest_stored else return false
  if @bounds.squared_distance(point) >= min(greatest, reach) { return false }

  spec before = @entries()
  var changed = false
  match edit @contents {
    :leaf(entries, _) => changed = cover_entries(edit entries, point, reach)
    :branch(lower, upper) => {
      if lower.cover(point, reach) { changed = true }
      if upper.cover(point, reach) { changed = true }
    }
  }

  proof lowering_keeps_the_limits(
    entries_in(@contents),
    before,
    point,
    reach,
    @bounds,
    @summary,
    @landmarks,
  )
  if changed { @summary = renewed(@summary, @contents, @landmarks) }
  changed
}

fn cover_entries(edit entries: [Entry], point: [F64], reach: F64) -> ignorable Bool {
  proved require every entry in entries { entry.position.size == point.size }
  claim is_covered(entries, old entries, point, reach)
  claim result or identical(entries, old entries)

  var changed = false
  for at in 0..entries.size {
    edit entry = entries[at]
    squared = squared_distance(entry.position, point)
    if squared < entry.candidate.squared and squared < reach {
      (entry.candidate.squared, changed) = (squared, true)
    }
  }

  changed
}

// Lets a pick that the leader missed cover the leader's leaf, and lower the ceilings of the nodes
// beside the way there.
pub fn Tree.correct(edit self, lead: Lead, point: [F64]) {
  proved require @is_in_space(point) and not @entries().is_empty()
  claim is_lowered(@entries(), (old self).entries(), point)
  claim if (old self).leader(lead) is some(leader) {
    is_corrected(@entries(), (old self).entries(), leader.rank, point)
  }

  claim identical(@partials(), (old self).partials())
  claim identical(@landmarks, old @landmarks + [point])
  claim @dimensions() == (old self).dimensions()
  claim @height == old @height
  decreases @height

  spec before = @entries()
  leader = @leader(lead) else never
  @landmarks = proof_only(@landmarks + [point])
  match edit @contents {
    :leaf(entries, _) => cover_entries(edit entries, point, F64.infinity())
    :branch(lower, upper) => {
      spec (of_lower, of_upper) = (lower.entries(), upper.entries())
      if lower.leader(lead)?.rank == leader.rank {
        lower.correct(lead, point)
        upper.lower_ceiling(point)
      } else {
        upper.correct(lead, point)
        lower.lower_ceiling(point)
      }

      proof correcting_a_half(
        of_lower,
        of_upper,
        lower.entries(),
        upper.entries(),
        leader.rank,
        point,
      )
    }
  }

  proof lowering_keeps_the_limits(
    entries_in(@contents),
    before,
    point,
    F64.infinity(),
    @bounds,
    @summary,
    old @landmarks,
  )
  prove has_landmarks(@contents, @landmarks)
  @summary = renewed(@summary, @contents, @landmarks)
}

fn Tree.lower_ceiling(edit self, point: [F64]) {
  proved require @is_in_space(point)
  claim identical(self, Tree { ..old self, summary: @summary, landmarks: @landmarks })
  claim identical(@landmarks, old @landmarks + [point])

  @landmarks = proof_only(@landmarks + [point])
  edit summary = @summary else return
  span = @bounds.squared_span(point)
  if span < summary.ceiling { summary.ceiling = span }
}

// The claims are written in terms of these definitions, which are never compiled.

pub spec fn Entry.at_distance(self, squared: F64) -> Entry {
  Entry { ..self, candidate: Candidate { ..@candidate, squared } }
}

pub spec fn Entry.covered_by(self, point: [F64], reach: F64) -> Entry {
  squared = squared_apart(@position, point)
  if squared < @candidate.squared and squared < reach { @at_distance(squared) } else { self }
}

pub spec fn is_covered(after: [Entry], before: [Entry], point: [F64], reach: F64) -> Bool {
  after.size == before.size
    and every at in 0..after.size { identical(after[at], before[at].covered_by(point, reach)) }
}

// The point has covered some of the entries, and left the others alone.
pub spec fn is_lowered(after: [Entry], before: [Entry], point: [F64]) -> Bool {
  after.size == before.size and every at in 0..after.size {
    identical(after[at], before[at])
      or identical(after[at], before[at].covered_by(point, F64.infinity()))
  }
}

pub spec fn is_corrected(after: [Entry], before: [Entry], rank: Int, point: [F64]) -> Bool {
  after.size == before.size and any at in 0..before.size {
    before[at].candidate.rank == rank
      and identical(after[at], before[at].covered_by(point, F64.infinity()))
  }
}
