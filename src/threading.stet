// Turns a list of pointers into a chain in each page (chain.stet).

must not panic

import masks
import ./chain { slot_size }
import ./image { BuildError, PageBits, Pointer, no_pointers }

// With fewer pointers than one in this many bytes, sorting them is quicker than marking them.
const sparse_gap = 1024

// How many pointers ahead to fetch a slot from memory.
const lookahead = 16

// Writes every pointer's slot, and returns the index. If several pointers are bad, it fails with
// the last in order of offset. A way that gives up has only written to slots, so the next can start
// over.
pub fn thread(
  pointers: [Pointer],
  page_bits: PageBits,
  page_count: Size,
  edit contents: [u8],
) -> List<u16> fails BuildError {
  require contents.size <= page_count << page_bits
  claim if succeeds { result.size == page_count }

  thread_sorted(pointers, page_bits, page_count, edit contents) catch _ {
    if pointers.size >= contents.size / sparse_gap
        and thread_by_marks(pointers, page_bits, page_count, edit contents) is some(index) {
      return index
    }

    var sorted = copy pointers
    sorted.sort_by_int(pointer => pointer.offset)
    thread_sorted(sorted, page_bits, page_count, edit contents)
  }
}

// This starts from the last pointer, so that a page's index entry is always the next slot of its
// chain, and ends up as the first. Two pointers of a page that are out of order count as
// overlapping.
fn thread_sorted(
  sorted: [Pointer],
  page_bits: PageBits,
  page_count: Size,
  edit contents: [u8],
) -> List<u16> fails BuildError {
  require contents.size <= page_count << page_bits
  claim if succeeds { result.size == page_count }

  var index = List.filled(page_count, no_pointers)
  for pointer in reverse sorted {
    check(pointer, page_bits, contents.size)
    offset = offset_in_page(pointer.offset, page_bits)
    edit next = index[pointer.offset >> page_bits]
    if next != no_pointers and next < Int(offset) + slot_size { fail :overlaps(pointer) }
    distance = if next == no_pointers { 0 } else { next - offset }
    contents.store_le64(pointer.offset, chain.encode(u64(pointer.target), distance))
    next = offset
  }

  index
}

// Threads pointers in any order without sorting them, or returns none if one is bad. It writes each
// target and marks its slot in a bitmap, and then goes through the marks to add the distances.
fn thread_by_marks(
  pointers: [Pointer],
  page_bits: PageBits,
  page_count: Size,
  edit contents: [u8],
) -> List<u16>? {
  require contents.size <= page_count << page_bits
  claim if result is some(index) { index.size == page_count }

  var marks = List.filled(contents.size / 64 + 1, u64(0))
  for i, pointer in pointers {
    if pointers.get(i + lookahead) is some(later) { contents.prefetch(later.offset) }
    check(pointer, page_bits, contents.size) catch _ { return none }
    contents.store_le64(pointer.offset, chain.encode(u64(pointer.target), 0))
    marks[pointer.offset / 64] |= u64(1) << (pointer.offset % 64)
  }

  var index = List.filled(page_count, no_pointers), previous = -slot_size, unlinked = pointers.size
  for word, all_bits in marks {
    var bits = all_bits
    while bits != 0 {
      slot = 64 * word + masks.first_set_bit(bits)
      bits = masks.clear_first_set_bit(bits)
      if not previous + slot_size <= slot < contents.size { return none }
      if previous >= 0 and previous >> page_bits == slot >> page_bits {
        contents.store_le16(previous, u16(slot - previous))
      } else {
        index[slot >> page_bits] = offset_in_page(slot, page_bits)
      }

      previous = slot
      unlinked -= 1
    }
  }

  // Two pointers with the same offset leave only one mark.
  if unlinked == 0 { index } else { none }
}

// Checks all that doesn't depend on the other pointers.
inline fn check(pointer: Pointer, page_bits: PageBits, size: Size) fails BuildError {
  claim if succeeds {
    0 <= pointer.offset <= size - slot_size and 0 <= pointer.target < 1 << 48
  }

  if not 0 <= pointer.offset <= size - slot_size { fail :slot_outside_image(pointer) }
  if pointer.target >= 1 << 48 { fail :target_too_far(pointer) }
  if not 0 <= pointer.target <= size { fail :target_outside_image(pointer) }
  if offset_in_page(pointer.offset, page_bits) > (1 << page_bits) - slot_size {
    fail :straddles_pages(pointer)
  }
}

fn offset_in_page(offset: Size, page_bits: PageBits) -> u16 { u16(offset & ((1 << page_bits) - 1)) }
