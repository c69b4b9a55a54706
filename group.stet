// For balanced ties, the items are ranked so that every group is a run of ranks, with its lower
// half first.

pub data Group { start: Size, end: Size } where start <= end

pub fn Group.size(self) -> Size { @end - @start }

// The middle item of an odd number goes in the lower half.
pub fn lower_size(size: Size) -> Size { (size + 1) / 2 }

pub fn Group.lower(self) -> Group { Group { start: @start, end: @start + lower_size(@size()) } }

pub fn Group.upper(self) -> Group { Group { start: @lower().end, end: @end } }

// Whether the upper half has fewer items done than the lower, given how many are waiting in each.
pub fn Group.is_upper_behind(self, lower_waiting: Size, upper_waiting: Size) -> Bool {
  @upper().size() - upper_waiting < @lower().size() - lower_waiting
}
