// Why find_breaks misses no line break.
part of cells

spec fn are_all_breaks(text: Window, start: Int, end: Int, breaks: [Offset]) -> Bool {
  start <= end
    and are_first_breaks(text, start, end, breaks)
    and lacks_breaks(text, start_of(breaks.size, start, breaks), end)
}

// The breaks are listed as far as the first that's left in `found`, which is a mask of the 64 bytes
// from `at`. There will be `total` once it's empty.
spec fn is_listed_up_to(
  found: u64,
  text: Window,
  start: Int,
  at: Int,
  breaks: Breaks,
  total: Int,
) -> Bool {
  first = masks.first_set_bit(found)
  0 <= start <= at <= 65_536 - 64
    and found.count_ones() <= total <= breaks.size
    and are_all_breaks(text, start, at + first, breaks[..total - found.count_ones()])
    and every k in first..64 { has_bit(found, k) == is_break(text, at + k) }
}

proof fn clears_one(mask: u64) {
  claim masks.clear_first_set_bit(mask).count_ones() == max(mask.count_ones() - 1, 0)
  claim (mask.count_ones() == 0) == (mask == 0)
}

proof fn lists_one_more(
  found: u64,
  text: Window,
  start: Int,
  at: Int,
  before: Breaks,
  after: Breaks,
  total: Int,
  slot: Int,
) {
  require is_listed_up_to(found, text, start, at, before, total)
  require 0 <= slot < before.size, min(slot, total) + found.count_ones() == total
  require every i in 0..slot { after[i] == before[i] }
  require found == 0 or after[slot] == at + masks.first_set_bit(found)

  spec left = masks.clear_first_set_bit(found)
  claim is_listed_up_to(left, text, start, at, after, total)
  claim min(slot + 1, total) + left.count_ones() == total

  clears_one(found)
  if found != 0 {
    (first, second) = (masks.first_set_bit(found), masks.first_set_bit(left))
    prove first < second
    prove lacks_breaks(text, at + first + 1, at + second)
    prove are_all_breaks(text, start, at + second, after[..slot + 1])
  }
}
