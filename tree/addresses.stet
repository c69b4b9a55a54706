// Says where entries are, and finds or removes one by its address.
part of tree

// The way to an entry. Bit n is set if it's in the upper child of a node whose height is n.
type Route = u64

// Which entry is meant, and where to look for it first. The best one needs no route.
pub data Address { rank: Size, route: Route? = none }

// Lists the address of each waiting entry that ties with the best, including the best.
pub fn Tree.tied_addresses(self) -> List<Address> {
  claim if @leader(:best) is some(best) { ranks_of(result) == tied_ranks(@entries(), best) }

  var tied = List<Address>()
  if @leader(:best) is some(best) { @add_tied(best, 0, edit tied) }
  tied
}

fn Tree.add_tied(self, best: Candidate, route: Route, edit tied: List<Address>) {
  proved require best.is_valid()
    and every entry in @entries() { not entry.candidate.goes_before(best) }
  claim ranks_of(tied) == ranks_of(old tied) + tied_ranks(@entries(), best)
  decreases @height

  leader = @leader(:best) else return
  if not leader.ties_with(best) {
    prove every entry in @entries() { not entry.candidate.ties_with(best) } by {
      if entry.candidate.ties_with(best) { ties_stay_together(best, leader, entry.candidate) }
    }

    return
  }

  match @contents {
    :leaf(entries, _) => {
      for entry in entries {
        if entry.candidate.ties_with(best) {
          tied.push(Address { rank: entry.candidate.rank, route })
        }
      }
    }
    :branch(lower, upper) => {
      lower.add_tied(best, route, edit tied)
      upper.add_tied(best, route | (1 << @height), edit tied)
    }
  }
}

// Returns the address of each of `count` items by its index, or none for one that isn't waiting.
pub fn Tree.addresses(self, count: Size) -> List<Address?> {
  proved require every entry in @entries() { entry.candidate.index < count }
  claim result.size == count
    and every index, address in result { is_address(address, index, @entries()) }

  var addresses = List<Address?>.filled(count, none)
  @add_addresses(0, edit addresses)
  addresses
}

fn Tree.add_addresses(self, route: Route, edit addresses: [Address?]) {
  proved require every entry in @entries() { entry.candidate.index < addresses.size }
  claim are_addressed(addresses, old addresses, @entries())
  decreases @height

  match @contents {
    :leaf(entries, _) => {
      for entry in entries {
        addresses[entry.candidate.index] = Address { rank: entry.candidate.rank, route }
      }
    }
    :branch(lower, upper) => {
      lower.add_addresses(route, edit addresses)
      upper.add_addresses(route | (1 << @height), edit addresses)
    }
  }
}

// Returns none if that entry isn't waiting.
pub fn Tree.find(self, address: Address) -> Candidate? {
  claim match result {
    some(found) => found.rank == address.rank and has_candidate(@entries(), found)
    none => every entry in @entries() { entry.candidate.rank != address.rank }
  }

  decreases @height

  match @contents {
    :leaf(entries, _) =>
      entries.first_where(entry => entry.candidate.rank == address.rank)?.candidate
    :branch(lower, upper) => {
      if address.points_to(lower, @height) {
        lower.find(address) else upper.find(address)
      } else {
        upper.find(address) else lower.find(address)
      }
    }
  }
}

// Whether to look in the lower child of a node of this height before the upper one.
fn Address.points_to(self, lower: Tree, height: Height) -> Bool {
  route = @route else return lower.leader(:best)?.rank == @rank
  (route & (1 << height)) == 0
}

// Removes an entry, and says whether it was waiting.
pub fn Tree.take_entry(edit self, address: Address) -> ignorable Bool {
  spec rank = address.rank
  spec before = (old self).entries()

  claim @dimensions() == (old self).dimensions()
  claim @height == old @height
  claim result == any entry in before { entry.candidate.rank == rank }
  claim if result { is_removed(@entries(), before, rank) } else { identical(self, old self) }
  claim identical(@partials(), (old self).partials()) and identical(@landmarks, old @landmarks)
  decreases @height

  match edit @contents {
    :leaf(entries, _) => {
      at = entries.find_where(entry => entry.candidate.rank == address.rank) else return false
      _ = entries.remove(at)
    }
    :branch(lower, upper) => {
      spec of_lower = lower.entries()
      spec of_upper = upper.entries()
      is_found = if address.points_to(lower, @height) {
        lower.take_entry(address) or upper.take_entry(address)
      } else {
        upper.take_entry(address) or lower.take_entry(address)
      }

      if not is_found { return false }
      proof removing_from_a_half(of_lower, of_upper, lower.entries(), rank)
      proof removing_from_a_half(of_lower, of_upper, upper.entries(), rank)
    }
  }

  prove is_removed(entries_in(@contents), before, rank)
  @summary = renewed(@summary, @contents, @landmarks)
  true
}

// The claims are written in terms of these definitions, which are never compiled.

// It has the rank of an entry with this index, or is none if there's no such entry.
pub spec fn is_address(address: Address?, index: Int, entries: [Entry]) -> Bool {
  found = address else return every entry in entries { entry.candidate.index != index }
  any entry in entries {
    entry.candidate.index == index and entry.candidate.rank == found.rank
  }
}

// Each of the entries has an address, and the other indexes have what they had before.
spec fn are_addressed(after: [Address?], before: [Address?], entries: [Entry]) -> Bool {
  after.size == before.size and every index, address in after {
    if is_address(none, index, entries) {
      address == before[index]
    } else {
      is_address(address, index, entries)
    }
  }
}

pub spec fn ranks_of(addresses: [Address]) -> [Size] { addresses.map(address => address.rank) }

pub spec fn tied_ranks(entries: [Entry], best: Candidate) -> [Size] {
  entries.filter(entry => entry.candidate.ties_with(best)).map(entry => entry.candidate.rank)
}

pub spec fn is_removed(after: [Entry], before: [Entry], rank: Int) -> Bool {
  any at in 0..before.size {
    before[at].candidate.rank == rank and identical(after, before.without(at))
  }
}
