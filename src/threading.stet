// Turns a list of pointers into a chain in each page (chain.stet).

must not panic

import masks
import ./chain { slot_size }
import ./image { BuildError, PageBits, Pointer, no_pointers }
import ./threaded {
  can_thread, changes_only_slots, fits, has_slot, is_threaded, leads_on, slot_at, starts_chain,
  targets_at_most,
}

// With fewer pointers than one in this many bytes, sorting them is quicker than marking them.
const sparse_gap = 1024

// How many pointers ahead to fetch a slot from memory.
const lookahead = 16

// Writes every pointer's slot, and returns the index. If several pointers are bad, it fails with
// the last in order of offset. A way that gives up has only written to slots, so the next can start
// over.
pub fn thread(
  pointers: [Pointer],
  page_bits: PageBits,
  page_count: Size,
  max_target: Int,
  edit contents: [u8],
) -> List<u16> fails BuildError {
  require contents.size <= page_count << page_bits
  claim if succeeds { result.size == page_count }
  claim changes_only_slots(pointers, old contents, contents)
  claim succeeds
    == (can_thread(pointers, page_bits, contents.size) and targets_at_most(pointers, max_target))
  claim if succeeds {
    is_threaded(pointers, page_bits, contents, result, contents.size)
  }

  thread_sorted(pointers, page_bits, page_count, max_target, edit contents) catch _ {
    if pointers.size >= contents.size / sparse_gap
        and thread_by_marks(pointers, page_bits, page_count, max_target, edit contents)
          is some(index) {
      return index
    }

    var sorted = copy pointers
    sorted.sort_by_int(pointer => pointer.offset)
    index = thread_sorted(sorted, page_bits, page_count, max_target, edit contents)
    proof threaded.order_is_ignored(sorted, pointers, page_bits, contents, index)
    index
  }
}

// This starts from the last pointer, so that a page's index entry is always the next slot of its
// chain, and ends up as the first. Two pointers of a page that are out of order count as
// overlapping.
fn thread_sorted(
  sorted: [Pointer],
  page_bits: PageBits,
  page_count: Size,
  max_target: Int,
  edit contents: [u8],
) -> List<u16> fails BuildError {
  require contents.size <= page_count << page_bits
  claim if succeeds { result.size == page_count }
  claim changes_only_slots(sorted, old contents, contents)
  claim if succeeds {
    can_thread(sorted, page_bits, contents.size) and targets_at_most(sorted, max_target)
  }

  claim if succeeds {
    is_threaded(sorted, page_bits, contents, result, contents.size)
  }

  claim if is_in_order(sorted)
      and can_thread(sorted, page_bits, contents.size)
      and targets_at_most(sorted, max_target) {
    succeeds
  }

  var index = List.filled(page_count, no_pointers)
  for at, pointer in reverse sorted {
    invariant can_thread(sorted[at..], page_bits, contents.size)
    invariant is_threaded(sorted[at..], page_bits, contents, index, contents.size)

    spec (contents_before, index_before) = (contents, index)
    check(pointer, page_bits, contents.size, max_target)
    offset = offset_in_page(pointer.offset, page_bits)
    edit next = index[pointer.offset >> page_bits]
    if next != no_pointers and next < Int(offset) + slot_size { fail :overlaps(pointer) }
    distance = if next == no_pointers { 0 } else { next - offset }
    contents.store_le64(pointer.offset, chain.encode(u64(pointer.target), distance))
    next = offset
    proof threaded.add_in_front(
      sorted[at + 1..],
      pointer,
      page_bits,
      contents_before,
      index_before,
      contents,
      index,
    )
  }

  index
}

// Threads pointers in any order without sorting them, or returns none if one is bad. It writes each
// target and marks its slot in a bitmap, and then goes through the marks to add the distances.
fn thread_by_marks(
  pointers: [Pointer],
  page_bits: PageBits,
  page_count: Size,
  max_target: Int,
  edit contents: [u8],
) -> List<u16>? {
  require contents.size <= page_count << page_bits
  spec are_good = can_thread(pointers, page_bits, old contents.size)
  claim if result is some(index) { index.size == page_count }
  claim changes_only_slots(pointers, old contents, contents)
  claim if result is some(index) {
    are_good
      and targets_at_most(pointers, max_target)
      and is_threaded(pointers, page_bits, contents, index, contents.size)
  }

  marks = try mark_slots(pointers, page_bits, max_target, edit contents)
  var index = List.filled(page_count, no_pointers), previous = -slot_size, unlinked = pointers.size
  for word, all_bits in marks {
    invariant has_reached(pointers, previous, unlinked) and previous < 64 * word
    invariant every pointer in pointers { not previous < pointer.offset < 64 * word }
    invariant if are_good { is_threaded(pointers, page_bits, contents, index, previous) }

    var bits = all_bits
    while bits != 0 {
      invariant every pointer in pointers { not previous < pointer.offset < 64 * word }
      invariant every k in 0..64 {
        is_set(bits, k) == (is_set(all_bits, k) and 64 * word + k > previous)
      }

      slot = 64 * word + masks.first_set_bit(bits)
      prove is_marked(marks, slot)
      prove every pointer in pointers { not previous < pointer.offset < slot } by {
        prove is_marked(marks, pointer.offset)
      }

      bits = masks.clear_first_set_bit(bits)
      if not previous + slot_size <= slot < contents.size { return none }
      spec (contents_before, index_before) = (contents, index)
      if previous >= 0 and previous >> page_bits == slot >> page_bits {
        contents.store_le16(previous, u16(slot - previous))
      } else {
        index[slot >> page_bits] = offset_in_page(slot, page_bits)
      }

      proof if are_good {
        threaded.add_at_end(
          pointers, previous, slot, page_bits, contents_before, index_before, contents, index,
        )
      }

      proof reach_next(pointers, previous, unlinked, slot)
      previous = slot
      unlinked -= 1
    }

    prove every pointer in pointers { not previous < pointer.offset < 64 * word + 64 } by {
      prove is_marked(marks, pointer.offset)
    }
  }

  // Two pointers with the same offset leave only one mark.
  prove pointers.count(pointer => pointer.offset > previous) == 0
  if unlinked == 0 { index } else { none }
}

// Writes each pointer's target, and returns a bitmap with a bit for each byte that starts a slot.
inline fn mark_slots(
  pointers: [Pointer],
  page_bits: PageBits,
  max_target: Int,
  edit contents: [u8],
) -> List<u64>? {
  claim changes_only_slots(pointers, old contents, contents)
  claim if result is some(marks) {
    marks.size == contents.size / 64 + 1
      and (every pointer in pointers { fits(pointer, page_bits, contents.size) })
      and targets_at_most(pointers, max_target)
      and every at in 0..64 * marks.size { is_marked(marks, at) == has_slot(pointers, at) }
  }

  claim if result is not none and can_thread(pointers, page_bits, contents.size) {
    every pointer in pointers {
      slot_at(contents, pointer.offset) == pointer.target * 0x1_0000
    }
  }

  var marks = List.filled(contents.size / 64 + 1, u64(0))
  for i, pointer in pointers {
    invariant every at in 0..64 * marks.size { is_marked(marks, at) == has_slot(pointers[..i], at) }
    invariant if can_thread(pointers, page_bits, contents.size) {
      every done in 0..i {
        slot_at(contents, pointers[done].offset) == pointers[done].target * 0x1_0000
      }
    }

    if pointers.get(i + lookahead) is some(later) { contents.prefetch(later.offset) }
    check(pointer, page_bits, contents.size, max_target) catch _ { return none }
    contents.store_le64(pointer.offset, chain.encode(u64(pointer.target), 0))
    marks[pointer.offset / 64] |= u64(1) << (pointer.offset % 64)
  }

  marks
}

// Checks all that doesn't depend on the other pointers.
pub inline fn check(pointer: Pointer, page_bits: PageBits, size: Size, max_target: Int)
    fails BuildError {
  claim succeeds == (fits(pointer, page_bits, size) and pointer.target <= max_target)
  claim if succeeds {
    0 <= pointer.offset <= size - slot_size and 0 <= pointer.target < 1 << 48
  }

  if not 0 <= pointer.offset <= size - slot_size { fail :slot_outside_image(pointer) }
  if pointer.target >= 1 << 48 { fail :target_too_far(pointer) }
  if not 0 <= pointer.target <= max_target { fail :target_outside_image(pointer) }
  if offset_in_page(pointer.offset, page_bits) > (1 << page_bits) - slot_size {
    fail :straddles_pages(pointer)
  }
}

fn offset_in_page(offset: Size, page_bits: PageBits) -> u16 {
  claim result == offset - ((offset >> page_bits) << page_bits) and result < 1 << page_bits

  u16(offset & ((1 << page_bits) - 1))
}

spec fn is_in_order(pointers: [Pointer]) -> Bool {
  every j, later in pointers {
    every i in 0..j { pointers[i].offset <= later.offset }
  }
}

spec fn is_set(word: u64, bit: Int) -> Bool { 0 <= bit < 64 and (word >> bit) & 1 == 1 }

spec fn is_marked(marks: [u64], at: Int) -> Bool {
  0 <= at < 64 * marks.size and is_set(marks[at / 64], at % 64)
}

// Whether the slots up to `last` are clear of each other, and `unlinked` counts the pointers after
// it. If two so far have the same offset, it counts more.
spec fn has_reached(pointers: [Pointer], last: Int, unlinked: Int) -> Bool {
  left = pointers.count(pointer => pointer.offset > last)
  (last == -8 or has_slot(pointers, last))
    and unlinked >= left
    and (unlinked > left or every i, one in pointers {
      every j, other in pointers {
        if i != j and one.offset <= other.offset <= last { one.offset + 8 <= other.offset }
      }
    })
}

proof fn reach_next(pointers: [Pointer], previous: Int, unlinked: Int, slot: Int) {
  require has_reached(pointers, previous, unlinked), has_slot(pointers, slot), previous + 8 <= slot
  require every pointer in pointers { not previous < pointer.offset < slot }
  claim has_reached(pointers, slot, unlinked - 1)
}
