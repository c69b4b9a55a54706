// A k-d tree of items. Each node knows its best candidate and its farthest one, so a pick only
// visits the nodes that it can change. It also keeps the picks that stopped short of some items.
import sorted
import ./candidate { Candidate, order_is_consistent, ties_stay_together }
import ./geometry { Bounds, is_point, squared_apart, squared_distance }

// A leaf has up to this many entries.
const leaf_size = 32

pub data Entry { position: List<F64>, candidate: Candidate }

// A pick that may have left some distances too large, since it only updated the entries whose
// squared distance from it is under `reach`.
pub data Partial { index: Size, position: List<F64>, reach: F64 }

// A squared distance from a point, and the partial pick that's that far away, if one was found.
pub data Neighbor { squared: F64, index: Size? = none }

// The candidate that goes before all the others, or one that no other can be farther than.
pub type Lead = best | farthest

// The way to an entry. Bit n is set if it's in the upper child of a node whose height is n.
pub type Route = u64

// Which entry is meant, and where to look for it first. The best one needs no route.
pub data Address { rank: Size, route: Route? = none }

// What a node knows about the entries that are waiting under it.
data Summary {
  best: Candidate,

  // The greatest squared distance that an entry has, which may be too large. `cover` goes by this,
  // so that it corrects the entries that are over the ceiling too.
  greatest: F64,

  // No entry's true squared distance is over this. Lowering it deals with a whole crowd of entries
  // that a pick has come nearer to, without visiting them.
  ceiling: F64,

  // An entry whose squared distance is at least the ceiling.
  farthest: Candidate,
}

// What a node knows about the partial picks under it: a box around them, and their shortest reach.
// The node's own box would make them seem as near as its waiting entries are.
data Footprint { bounds: Bounds, reach: F64 }

type Contents = leaf(List<Entry>, List<Partial>) | branch(Tree, Tree)

// Each level halves the entries, so this is enough for any list, and limits how deep a search goes.
type Height = Int where 0 <= it <= 56

// The bounds hold every entry that the node began with.
pub type Tree {
  bounds: Bounds,
  summary: Summary?,
  contents: Contents,
  height: Height,
  footprint: Footprint? = none,

  // The positions that may have lowered a ceiling here or below.
  pub readonly landmarks: ProofOnly<List<List<F64>>>,
} where if contents is :branch(lower, upper) { lower.height < height and upper.height < height }
  claim every entry in entries_in(@contents) { entry.is_valid() and @bounds.holds(entry.position) }
  claim is_footprint(@footprint, partials_in(@contents), @bounds.low.size)
  claim describes(@summary, entries_in(@contents))
  claim is_under_ceiling(@summary, entries_in(@contents), @landmarks)
  claim has_landmarks(@contents, @landmarks)
  claim comes_from(@summary, @contents)
  claim has_dimensions(@contents, @bounds.low.size)

pub fn Tree.new(take entries: List<Entry>) -> Tree {
  proved require are_valid(entries)
  claim is_permutation(result.entries(), old entries) and result.partials().is_empty()
  claim result.dimensions() == dimensions_of(old entries) and result.landmarks.is_empty()

  build(edit entries)
}

fn build(edit entries: [Entry]) -> Tree {
  proved require are_valid(entries)
  claim is_permutation(result.entries(), old entries) and result.partials().is_empty()
  claim result.dimensions() == dimensions_of(old entries) and result.landmarks.is_empty()
  claim result.height == 0 or (1 << result.height) < entries.size
  claim terminates
  decreases entries.size

  bounds = bounds_of(entries)

  // Copying a leaf's entries puts their positions side by side in memory.
  if entries.size <= leaf_size { return node(bounds, :leaf(copy entries, [])) }

  middle = entries.size / 2
  split_at(edit entries, middle, bounds)

  spec split = entries
  prove every entry in split { bounds.holds(entry.position) }
  lower = build(edit entries[..middle])
  prove identical(entries[middle..], split[middle..])
  upper = build(edit entries[middle..])
  node(bounds, :branch(lower, upper))
}

// Moves the entries that are lowest on the widest axis to the places before `middle`.
fn split_at(edit entries: [Entry], middle: Size, bounds: Bounds) {
  proved require middle < entries.size and every entry in entries { bounds.holds(entry.position) }
  claim is_permutation(entries, old entries)

  axis = bounds.widest_axis() else return
  var keys = entries.map(entry => entry.position[axis])
  sorted.select_nth(edit keys, middle, (a, b) => a < b)
  median = keys[middle]

  // Entries at the median end up between the others, so they may fall on either side of `middle`.
  var below: Size = 0, at: Size = 0, above = entries.size
  while at < above {
    key = entries[at].position[axis]
    if key > median {
      above -= 1
      entries.swap(at, above)
    } else {
      if key < median {
        entries.swap(at, below)
        below += 1
      }

      at += 1
    }
  }
}

// Returns the squared distance from a point to the nearest entry, or `limit` if that's less.
pub fn Tree.nearest(self, point: [F64], limit: F64) -> F64 {
  proved require @is_in_space(point) and limit >= 0.0
  claim is_nearest(result, @entries(), point, limit)
  decreases @height

  if @bounds.squared_distance(point) >= limit { return limit }

  match @contents {
    :leaf(entries, _) => {
      var nearest = limit
      for at, entry in entries {
        invariant is_nearest(nearest, entries[..at], point, limit)

        nearest = min(nearest, squared_distance(point, entry.position))
      }

      nearest
    }

    :branch(lower, upper) => {
      // Searching the nearer half first usually rules out the other.
      if lower.bounds.squared_distance(point) <= upper.bounds.squared_distance(point) {
        upper.nearest(point, lower.nearest(point, limit))
      } else {
        lower.nearest(point, upper.nearest(point, limit))
      }
    }
  }
}

// Records a pick in the leaf that the address leads to.
pub fn Tree.add_partial(edit self, address: Address, take partial: Partial) {
  proved require is_point(partial.position) and partial.position.size == @dimensions()
  proved require partial.reach >= 0.0
  claim is_permutation(@partials(), (old self).partials() + [old partial])
  claim identical(@entries(), (old self).entries()) and identical(@landmarks, old @landmarks)
  claim @dimensions() == (old self).dimensions()
  claim @height == old @height
  decreases @height

  if edit @footprint is some(footprint) {
    footprint.bounds.include(partial.position)
    footprint.reach = min(footprint.reach, partial.reach)
  } else {
    @footprint = Footprint { bounds: Bounds.of_point(partial.position), reach: partial.reach }
  }

  match edit @contents {
    :leaf(_, partials) => partials.push(partial)
    :branch(lower, upper) => {
      if address.points_to(lower, @height) {
        lower.add_partial(address, partial)
      } else {
        upper.add_partial(address, partial)
      }
    }
  }
}

// Looks for the nearest pick that didn't reach an entry at this point, and is nearer than the
// entry's squared distance says. If it finds none, that distance is true.
pub fn Tree.nearest_missed(self, point: [F64], squared: F64) -> Neighbor {
  proved require @is_in_space(point) and squared >= 0.0
  claim improves_on(result, Neighbor { squared }, @partials(), point)

  @search(point, @least_missed(point, squared), Neighbor { squared })
}

fn Tree.search(self, point: [F64], least: F64, known: Neighbor) -> Neighbor {
  proved require @is_in_space(point) and known.squared >= 0.0
  proved require is_least_missed(least, @partials(), point, known.squared)
  claim improves_on(result, known, @partials(), point)
  decreases @height

  if least >= known.squared { return known }

  match @contents {
    :leaf(_, partials) => {
      var nearest = known
      for at, partial in partials {
        invariant improves_on(nearest, known, partials[..at], point)

        squared = squared_distance(point, partial.position)
        if squared < nearest.squared { nearest = Neighbor { squared, index: partial.index } }
      }

      nearest
    }

    :branch(lower, upper) => {
      to_lower = lower.least_missed(point, known.squared)
      to_upper = upper.least_missed(point, known.squared)
      if to_lower <= to_upper {
        upper.search(point, to_upper, lower.search(point, to_lower, known))
      } else {
        lower.search(point, to_lower, upper.search(point, to_upper, known))
      }
    }
  }
}

// No pick here that has a reach under `limit` is nearer to the point than this squared distance.
fn Tree.least_missed(self, point: [F64], limit: F64) -> F64 {
  proved require @is_in_space(point) and limit >= 0.0
  claim is_least_missed(result, @partials(), point, limit)

  footprint = @footprint else return F64.infinity()
  if footprint.reach < limit { footprint.bounds.squared_distance(point) } else { F64.infinity() }
}

// Returns none if no entry is waiting.
pub fn Tree.leader(self, lead: Lead) -> Candidate? {
  claim is_leader(result, lead, @entries(), @landmarks)

  summary = try @summary
  if lead is :best { summary.best } else { summary.farthest }
}

// Lets a pick that the leader missed cover the leader's leaf, and lower the ceilings of the nodes
// beside the way there.
pub fn Tree.correct(edit self, lead: Lead, point: [F64]) {
  proved require @is_in_space(point) and not @entries().is_empty()
  claim is_lowered(@entries(), (old self).entries(), point)
  claim if (old self).leader(lead) is some(leader) {
    is_corrected(@entries(), (old self).entries(), leader.rank, point)
  }

  claim identical(@partials(), (old self).partials())
  claim identical(@landmarks, old @landmarks + [point])
  claim @dimensions() == (old self).dimensions()
  claim @height == old @height
  decreases @height

  spec before = @entries()
  leader = @leader(lead) else never
  @landmarks = proof_only(@landmarks + [point])
  match edit @contents {
    :leaf(entries, _) => cover_entries(edit entries, point, F64.infinity())
    :branch(lower, upper) => {
      spec (of_lower, of_upper) = (lower.entries(), upper.entries())
      if lower.leader(lead)?.rank == leader.rank {
        lower.correct(lead, point)
        upper.lower_ceiling(point)
      } else {
        upper.correct(lead, point)
        lower.lower_ceiling(point)
      }

      proof correcting_a_half(
        of_lower,
        of_upper,
        lower.entries(),
        upper.entries(),
        leader.rank,
        point,
      )
    }
  }

  proof lowering_keeps_the_limits(
    entries_in(@contents),
    before,
    point,
    F64.infinity(),
    @bounds,
    @summary,
    old @landmarks,
  )
  prove has_landmarks(@contents, @landmarks)
  @summary = renewed(@summary, @contents, @landmarks)
}

fn Tree.lower_ceiling(edit self, point: [F64]) {
  proved require @is_in_space(point)
  claim identical(self, Tree { ..old self, summary: @summary, landmarks: @landmarks })
  claim identical(@landmarks, old @landmarks + [point])

  @landmarks = proof_only(@landmarks + [point])
  edit summary = @summary else return
  span = @bounds.squared_span(point)
  if span < summary.ceiling { summary.ceiling = span }
}

// Lists the rank and the route of each waiting entry that ties with the best, including the best.
pub fn Tree.ties(self) -> List<(Size, Route)> {
  claim if @leader(:best) is some(best) { result.map(tie => tie.0) == tied_ranks(@entries(), best) }

  var ties = List<(Size, Route)>()
  if @leader(:best) is some(best) { @add_ties(best, 0, edit ties) }
  ties
}

fn Tree.add_ties(self, best: Candidate, route: Route, edit ties: List<(Size, Route)>) {
  proved require best.is_valid()
    and every entry in @entries() { not entry.candidate.goes_before(best) }
  claim ties.map(tie => tie.0) == (old ties).map(tie => tie.0) + tied_ranks(@entries(), best)
  decreases @height

  leader = @leader(:best) else return
  if not leader.ties_with(best) {
    prove every entry in @entries() { not entry.candidate.ties_with(best) } by {
      if entry.candidate.ties_with(best) { ties_stay_together(best, leader, entry.candidate) }
    }

    return
  }

  match @contents {
    :leaf(entries, _) => {
      for entry in entries {
        if entry.candidate.ties_with(best) { ties.push((entry.candidate.rank, route)) }
      }
    }
    :branch(lower, upper) => {
      lower.add_ties(best, route, edit ties)
      upper.add_ties(best, route | (1 << @height), edit ties)
    }
  }
}

// Returns the address of each of `count` items by its index, or none for one that isn't waiting.
pub fn Tree.addresses(self, count: Size) -> List<Address?> {
  proved require every entry in @entries() { entry.candidate.index < count }
  claim result.size == count
    and every index, address in result { is_address(address, index, @entries()) }

  var addresses = List<Address?>.filled(count, none)
  @add_addresses(0, edit addresses)
  addresses
}

fn Tree.add_addresses(self, route: Route, edit addresses: [Address?]) {
  proved require every entry in @entries() { entry.candidate.index < addresses.size }
  claim are_addressed(addresses, old addresses, @entries())
  decreases @height

  match @contents {
    :leaf(entries, _) => {
      for entry in entries {
        addresses[entry.candidate.index] = Address { rank: entry.candidate.rank, route }
      }
    }
    :branch(lower, upper) => {
      lower.add_addresses(route, edit addresses)
      upper.add_addresses(route | (1 << @height), edit addresses)
    }
  }
}

// Returns none if that entry isn't waiting.
pub fn Tree.find(self, address: Address) -> Candidate? {
  claim match result {
    some(found) => found.rank == address.rank and has_candidate(@entries(), found)
    none => every entry in @entries() { entry.candidate.rank != address.rank }
  }

  decreases @height

  match @contents {
    :leaf(entries, _) =>
      entries.first_where(entry => entry.candidate.rank == address.rank)?.candidate
    :branch(lower, upper) => {
      if address.points_to(lower, @height) {
        lower.find(address) else upper.find(address)
      } else {
        upper.find(address) else lower.find(address)
      }
    }
  }
}

// Whether to look in the lower child of a node of this height before the upper one.
fn Address.points_to(self, lower: Tree, height: Height) -> Bool {
  route = @route else return lower.leader(:best)?.rank == @rank
  (route & (1 << height)) == 0
}

// Removes an entry, and says whether it was waiting.
pub fn Tree.take_entry(edit self, address: Address) -> ignorable Bool {
  spec rank = address.rank
  spec before = (old self).entries()

  claim @dimensions() == (old self).dimensions()
  claim @height == old @height
  claim result == any entry in before { entry.candidate.rank == rank }
  claim if result { is_removed(@entries(), before, rank) } else { identical(self, old self) }
  claim identical(@partials(), (old self).partials()) and identical(@landmarks, old @landmarks)
  decreases @height

  match edit @contents {
    :leaf(entries, _) => {
      at = entries.find_where(entry => entry.candidate.rank == address.rank) else return false
      _ = entries.remove(at)
    }
    :branch(lower, upper) => {
      spec of_lower = lower.entries()
      spec of_upper = upper.entries()
      is_found = if address.points_to(lower, @height) {
        lower.take_entry(address) or upper.take_entry(address)
      } else {
        upper.take_entry(address) or lower.take_entry(address)
      }

      if not is_found { return false }
      proof removing_from_a_half(of_lower, of_upper, lower.entries(), rank)
      proof removing_from_a_half(of_lower, of_upper, upper.entries(), rank)
    }
  }

  prove is_removed(entries_in(@contents), before, rank)
  @summary = renewed(@summary, @contents, @landmarks)
  true
}

// Lowers the distance of each entry that's nearer to this point than to any before it, and says
// whether there was one. It leaves out those whose squared distance from the point is `reach` or
// more.
pub fn Tree.cover(edit self, point: [F64], reach: F64) -> ignorable Bool {
  proved require @is_in_space(point) and reach >= 0.0
  claim is_covered(@entries(), (old self).entries(), point, reach)
  claim identical(@partials(), (old self).partials()) and identical(@landmarks, old @landmarks)
  claim result or identical(self, old self)
  claim @dimensions() == (old self).dimensions()
  claim @height == old @height
  decreases @height

  greatest = @summary?.greatest else return false
  if @bounds.squared_distance(point) >= min(greatest, reach) { return false }

  spec before = @entries()
  var changed = false
  match edit @contents {
    :leaf(entries, _) => changed = cover_entries(edit entries, point, reach)
    :branch(lower, upper) => {
      if lower.cover(point, reach) { changed = true }
      if upper.cover(point, reach) { changed = true }
    }
  }

  proof lowering_keeps_the_limits(
    entries_in(@contents),
    before,
    point,
    reach,
    @bounds,
    @summary,
    @landmarks,
  )
  if changed { @summary = renewed(@summary, @contents, @landmarks) }
  changed
}

fn cover_entries(edit entries: [Entry], point: [F64], reach: F64) -> ignorable Bool {
  proved require every entry in entries { entry.position.size == point.size }
  claim is_covered(entries, old entries, point, reach)
  claim result or identical(entries, old entries)

  var changed = false
  for at in 0..entries.size {
    edit entry = entries[at]
    squared = squared_distance(entry.position, point)
    if squared < entry.candidate.squared and squared < reach {
      (entry.candidate.squared, changed) = (squared, true)
    }
  }

  changed
}

fn node(take bounds: Bounds, take contents: Contents) -> Tree {
  proved require every entry in entries_in(contents) {
    entry.is_valid() and bounds.holds(entry.position)
  }

  proved require has_dimensions(contents, bounds.low.size) and partials_in(contents).is_empty()
  proved require if contents is :branch(lower, upper) { lower.height < 56 and upper.height < 56 }
  proved require has_landmarks(contents, [])
  claim identical(result.entries(), entries_in(old contents)) and result.partials().is_empty()
  claim result.landmarks.is_empty()

  height = if contents is :branch(lower, upper) { max(lower.height, upper.height) + 1 } else { 0 }
  Tree { bounds, summary: summary_of(contents), contents, height, landmarks: proof_only([]) }
}

// With no entries, the box has no axes, and every point is at distance 0 from it.
fn bounds_of(entries: [Entry]) -> Bounds {
  proved require are_valid(entries)
  claim every entry in entries { result.holds(entry.position) }
  claim result.low.size == dimensions_of(entries)

  first = entries.first() else return Bounds.of_point([])
  var bounds = Bounds.of_point(first.position)
  for entry in entries { bounds.include(entry.position) }

  bounds
}

fn summary_of(contents: Contents) -> Summary? {
  proved require every entry in entries_in(contents) { entry.is_valid() }
  claim describes(result, entries_in(contents)) and comes_from(result, contents)
  claim every landmarks: List<List<F64>> {
    if has_landmarks(contents, landmarks) {
      is_under_ceiling(result, entries_in(contents), landmarks)
    }
  }

  match contents {
    :leaf(entries, _) => {
      var summary: Summary? = none
      for at, entry in entries {
        (only, squared) = (entry.candidate, entry.candidate.squared)
        single = Summary { best: only, greatest: squared, ceiling: squared, farthest: only }
        proof merging_describes_both(summary, entries[..at], single, [entry])
        summary = merged(summary, single)
      }

      summary
    }
    :branch(lower, upper) => {
      proof merging_describes_both(lower.summary, lower.entries(), upper.summary, upper.entries())
      merged(lower.summary, upper.summary)
    }
  }
}

fn merged(a: Summary?, b: Summary?) -> Summary? {
  first = a else return b
  second = b else return a
  is_second_higher = second.ceiling > first.ceiling
  Summary {
    best: if second.best.goes_before(first.best) { second.best } else { first.best },
    greatest: if second.greatest > first.greatest { second.greatest } else { first.greatest },
    ceiling: if is_second_higher { second.ceiling } else { first.ceiling },
    farthest: if is_second_higher { second.farthest } else { first.farthest },
  }
}

// True distances only shrink, so a node's earlier ceiling still holds.
fn renewed(
  earlier: Summary?,
  contents: Contents,
  landmarks: ProofOnly<List<List<F64>>>,
) -> Summary? {
  proved require every entry in entries_in(contents) { entry.is_valid() }
  proved require has_landmarks(contents, landmarks)
  proved require is_under_ceiling(earlier, entries_in(contents), landmarks)
  claim describes(result, entries_in(contents)) and comes_from(result, contents)
  claim is_under_ceiling(result, entries_in(contents), landmarks)

  summary = try summary_of(contents)
  prove is_under_ceiling(summary, entries_in(contents), landmarks)
  ceiling = earlier?.ceiling else return summary
  if ceiling < summary.ceiling { Summary { ..summary, ceiling } } else { summary }
}

// The claims are written in terms of these definitions, which are never compiled.

pub spec fn Tree.entries(self) -> [Entry] { entries_in(@contents) }

pub spec fn Tree.partials(self) -> [Partial] { partials_in(@contents) }

// The point can be measured against each of the tree's entries.
pub spec fn Tree.is_in_space(self, point: [F64]) -> Bool {
  is_point(point)
    and (@dimensions() == point.size
      or (@dimensions() == 0 and @entries().is_empty() and @partials().is_empty()))
}

pub spec fn Tree.dimensions(self) -> Int { @bounds.low.size }

pub spec fn dimensions_of(entries: [Entry]) -> Int { entries.first()?.position.size else 0 }

spec fn has_dimensions(contents: Contents, dimensions: Int) -> Bool {
  if contents is :branch(lower, upper) {
    lower.bounds.low.size == dimensions and upper.bounds.low.size == dimensions
  }
}

spec fn entries_in(contents: Contents) -> [Entry] {
  match contents {
    :leaf(entries, _) => entries
    :branch(lower, upper) => entries_in(lower.contents) + entries_in(upper.contents)
  }
}

spec fn partials_in(contents: Contents) -> [Partial] {
  match contents {
    :leaf(_, partials) => partials
    :branch(lower, upper) => partials_in(lower.contents) + partials_in(upper.contents)
  }
}

pub spec fn Entry.is_valid(self) -> Bool { is_point(@position) and @candidate.is_valid() }

pub spec fn are_valid(entries: [Entry]) -> Bool {
  every entry in entries {
    entry.is_valid() and entry.position.size == entries[0].position.size
  }
}

pub spec fn Entry.at_distance(self, squared: F64) -> Entry {
  Entry { ..self, candidate: Candidate { ..@candidate, squared } }
}

pub spec fn Entry.covered_by(self, point: [F64], reach: F64) -> Entry {
  squared = squared_apart(@position, point)
  if squared < @candidate.squared and squared < reach { @at_distance(squared) } else { self }
}

pub spec fn is_covered(after: [Entry], before: [Entry], point: [F64], reach: F64) -> Bool {
  after.size == before.size
    and every at in 0..after.size { identical(after[at], before[at].covered_by(point, reach)) }
}

pub spec fn is_removed(after: [Entry], before: [Entry], rank: Int) -> Bool {
  any at in 0..before.size {
    before[at].candidate.rank == rank and identical(after, before.without(at))
  }
}

// The point has covered some of the entries, and left the others alone.
pub spec fn is_lowered(after: [Entry], before: [Entry], point: [F64]) -> Bool {
  after.size == before.size and every at in 0..after.size {
    identical(after[at], before[at])
      or identical(after[at], before[at].covered_by(point, F64.infinity()))
  }
}

pub spec fn is_corrected(after: [Entry], before: [Entry], rank: Int, point: [F64]) -> Bool {
  after.size == before.size and any at in 0..before.size {
    before[at].candidate.rank == rank
      and identical(after[at], before[at].covered_by(point, F64.infinity()))
  }
}

pub spec fn is_nearest(squared: F64, entries: [Entry], point: [F64], limit: F64) -> Bool {
  0.0 <= squared <= limit
    and (every entry in entries { squared <= squared_apart(point, entry.position) })
    and (squared == limit
      or any entry in entries { squared == squared_apart(point, entry.position) })
}

// `found` is `known` or a nearer pick, and any pick that's nearer still has reached the point.
pub spec fn improves_on(
  found: Neighbor,
  known: Neighbor,
  partials: [Partial],
  point: [F64],
) -> Bool {
  0.0 <= found.squared
    and is_least_missed(found.squared, partials, point, found.squared)
    and (identical(found, known)
      or (found.squared < known.squared and any partial in partials {
        found.index == partial.index and found.squared == squared_apart(point, partial.position)
      }))
}

spec fn is_least_missed(least: F64, partials: [Partial], point: [F64], limit: F64) -> Bool {
  every partial in partials {
    limit <= partial.reach or least <= squared_apart(point, partial.position)
  }
}

pub spec fn has_candidate(entries: [Entry], candidate: Candidate) -> Bool {
  any entry in entries { identical(entry.candidate, candidate) }
}

// It has the rank of an entry with this index, or is none if there's no such entry.
pub spec fn is_address(address: Address?, index: Int, entries: [Entry]) -> Bool {
  found = address else return every entry in entries { entry.candidate.index != index }
  any entry in entries {
    entry.candidate.index == index and entry.candidate.rank == found.rank
  }
}

// Each of the entries has an address, and the other indexes have what they had before.
spec fn are_addressed(after: [Address?], before: [Address?], entries: [Entry]) -> Bool {
  after.size == before.size and every index, address in after {
    if is_address(none, index, entries) {
      address == before[index]
    } else {
      is_address(address, index, entries)
    }
  }
}

pub spec fn tied_ranks(entries: [Entry], best: Candidate) -> [Size] {
  entries.filter(entry => entry.candidate.ties_with(best)).map(entry => entry.candidate.rank)
}

pub spec fn is_best(best: Candidate, entries: [Entry]) -> Bool {
  (any entry in entries { identical(entry.candidate, best) })
    and every entry in entries { not entry.candidate.goes_before(best) }
}

// Each entry has at most this squared distance, or is that near to a landmark.
pub spec fn are_within(entries: [Entry], landmarks: [List<F64>], squared: F64) -> Bool {
  every entry in entries {
    entry.candidate.squared <= squared
      or any landmark in landmarks { squared_apart(entry.position, landmark) <= squared }
  }
}

pub spec fn is_leader(
  leader: Candidate?,
  lead: Lead,
  entries: [Entry],
  landmarks: [List<F64>],
) -> Bool {
  candidate = leader else return entries.is_empty()
  if lead is :best { return is_best(candidate, entries) }
  has_candidate(entries, candidate) and are_within(entries, landmarks, candidate.squared)
}

spec fn describes(summary: Summary?, entries: [Entry]) -> Bool {
  found = summary else return entries.is_empty()
  is_best(found.best, entries)
    and has_candidate(entries, found.farthest)
    and found.ceiling <= found.farthest.squared
    and every entry in entries { entry.candidate.squared <= found.greatest }
}

spec fn is_under_ceiling(summary: Summary?, entries: [Entry], landmarks: [List<F64>]) -> Bool {
  if summary is some(found) { are_within(entries, landmarks, found.ceiling) }
}

spec fn has_landmarks(contents: Contents, landmarks: [List<F64>]) -> Bool {
  if contents is :branch(lower, upper) {
    includes(landmarks, lower.landmarks) and includes(landmarks, upper.landmarks)
  }
}

spec fn includes(all: [List<F64>], part: [List<F64>]) -> Bool {
  every point in part {
    any other in all { identical(other, point) }
  }
}

spec fn is_footprint(footprint: Footprint?, partials: [Partial], dimensions: Int) -> Bool {
  found = footprint else return partials.is_empty()
  not partials.is_empty()
    and found.bounds.fits(dimensions)
    and found.reach >= 0.0
    and every partial in partials {
      found.bounds.holds(partial.position) and found.reach <= partial.reach
    }
}

spec fn comes_from(summary: Summary?, contents: Contents) -> Bool {
  if contents is :branch(lower, upper) {
    (identical(summary?.best, lower.summary?.best) or identical(summary?.best, upper.summary?.best))
      and (identical(summary?.farthest, lower.summary?.farthest)
        or identical(summary?.farthest, upper.summary?.farthest))
  }
}

proof fn merging_describes_both(a: Summary?, of_a: [Entry], b: Summary?, of_b: [Entry]) {
  require describes(a, of_a), describes(b, of_b)
  require every entry in of_a { entry.is_valid() }, every entry in of_b { entry.is_valid() }
  claim describes(merged(a, b), of_a + of_b)

  if a?.best is some(first) and b?.best is some(second) {
    prove every entry in of_a {
      if second.goes_before(first) { not entry.candidate.goes_before(second) }
    } by {
      order_is_consistent(second, entry.candidate, first)
    }

    prove every entry in of_b {
      if not second.goes_before(first) { not entry.candidate.goes_before(first) }
    } by {
      order_is_consistent(entry.candidate, second, first)
    }
  }
}

proof fn removing_from_a_half(lower: [Entry], upper: [Entry], rest: [Entry], rank: Int) {
  claim if is_removed(rest, lower, rank) { is_removed(rest + upper, lower + upper, rank) }
  claim if is_removed(rest, upper, rank) { is_removed(lower + rest, lower + upper, rank) }
}

proof fn correcting_a_half(
  lower: [Entry],
  upper: [Entry],
  new_lower: [Entry],
  new_upper: [Entry],
  rank: Int,
  point: [F64],
) {
  require is_lowered(new_lower, lower, point), is_lowered(new_upper, upper, point)
  require is_corrected(new_lower, lower, rank, point) or is_corrected(new_upper, upper, rank, point)
  claim is_lowered(new_lower + new_upper, lower + upper, point)
  claim is_corrected(new_lower + new_upper, lower + upper, rank, point)
}

proof fn lowering_keeps_the_limits(
  after: [Entry],
  before: [Entry],
  point: [F64],
  reach: F64,
  bounds: Bounds,
  summary: Summary?,
  landmarks: [List<F64>],
) {
  require is_point(point),
    is_lowered(after, before, point) or is_covered(after, before, point, reach)
  require every entry in before { entry.is_valid() and bounds.holds(entry.position) }
  require is_under_ceiling(summary, before, landmarks)
  claim every entry in after { entry.is_valid() and bounds.holds(entry.position) }
  claim is_under_ceiling(summary, after, landmarks)
}
