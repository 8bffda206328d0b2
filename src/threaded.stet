// What it means for a list of pointers to be threaded through some contents, for the claims of
// threading.stet and of Image.build.

import ./chain { Targets }
import ./image { PageBits, Pointer }

// What a classic loader, which has the list of pointers, puts at an offset. Padding is zero. A
// target beyond the image's end is an import's, and `by_name` has the address of each name.
pub spec fn relocated_byte(
  contents: [u8],
  pointers: [Pointer],
  base: Int,
  image_size: Int,
  by_name: [u64],
  at: Int,
) -> Int {
  if pointers.first_where(pointer => pointer.offset <= at < pointer.offset + 8) is some(pointer) {
    address = if by_name.get(pointer.target - image_size - 1) is some(imported) {
      Int(imported)
    } else {
      base + pointer.target
    }

    return (address >> (8 * (at - pointer.offset))) % 256
  }

  contents.get(at) else 0
}

// Whether each pointer is good by itself, and no two share a byte.
pub spec fn can_thread(pointers: [Pointer], page_bits: PageBits, size: Int) -> Bool {
  (every pointer in pointers { fits(pointer, page_bits, size) }) and every j, later in pointers {
    every i in 0..j {
      pointers[i].offset + 8 <= later.offset or later.offset + 8 <= pointers[i].offset
    }
  }
}

pub spec fn fits(pointer: Pointer, page_bits: PageBits, size: Int) -> Bool {
  0 <= pointer.offset <= size - 8
    and pointer.offset >> page_bits == (pointer.offset + 7) >> page_bits
    and 0 <= pointer.target < 1 << 48
}

pub spec fn targets_at_most(pointers: [Pointer], max_target: Int) -> Bool {
  every pointer in pointers { pointer.target <= max_target }
}

// Whether each slot has its target, and the index and the distances lead through each page's slots
// in order. The slots after `last` aren't linked yet.
pub spec fn is_threaded(
  pointers: [Pointer],
  page_bits: PageBits,
  contents: [u8],
  index: [u16],
  last: Int,
) -> Bool {
  (every pointer in pointers {
    slot_at(contents, pointer.offset) / 0x1_0000 == pointer.target
      and leads_on(
        pointers,
        page_bits,
        pointer.offset,
        slot_at(contents, pointer.offset) % 0x1_0000,
        last,
      )
  }) and every page, first in index { starts_chain(pointers, page_bits, page, first, last) }
}

// Whether the next slot of the page is this far from one, or there's none and the distance is 0.
pub spec fn leads_on(
  pointers: [Pointer],
  page_bits: PageBits,
  offset: Int,
  distance: Int,
  last: Int,
) -> Bool {
  if distance == 0 {
    return every other in pointers {
      if offset < other.offset <= last { other.offset >> page_bits != offset >> page_bits }
    }
  }

  next = offset + distance
  next <= last
    and has_slot(pointers, next)
    and next >> page_bits == offset >> page_bits
    and every other in pointers { not offset < other.offset < next }
}

// Whether this is the right index entry for a page.
pub spec fn starts_chain(
  pointers: [Pointer],
  page_bits: PageBits,
  page: Int,
  first: Int,
  last: Int,
) -> Bool {
  if first == 0xffff {
    return every other in pointers {
      if other.offset <= last { other.offset >> page_bits != page }
    }
  }

  offset = (page << page_bits) + first
  offset <= last
    and has_slot(pointers, offset)
    and offset >> page_bits == page
    and every other in pointers {
      if other.offset < offset { other.offset >> page_bits != page }
    }
}

pub spec fn changes_only_slots(pointers: [Pointer], before: [u8], after: [u8]) -> Bool {
  after.size == before.size and every at in 0..after.size {
    after[at] == before[at] or any pointer in pointers { pointer.offset <= at < pointer.offset + 8 }
  }
}

pub spec fn has_slot(pointers: [Pointer], offset: Int) -> Bool {
  any pointer in pointers { pointer.offset == offset }
}

pub spec fn slot_at(contents: [u8], offset: Int) -> Int {
  if 0 <= offset <= contents.size - 8 { contents.load_le64(offset) } else { 0 }
}

// A pointer that's before all the others of its page can be put at the start of that page's chain.
pub proof fn add_in_front(
  rest: [Pointer],
  pointer: Pointer,
  page_bits: PageBits,
  before: [u8],
  index_before: [u16],
  after: [u8],
  index: [u16],
) {
  spec page = pointer.offset >> page_bits
  spec offset = pointer.offset - (page << page_bits)
  spec next = index_before[page]
  spec all = [pointer] + rest

  require can_thread(rest, page_bits, before.size), fits(pointer, page_bits, before.size)
  require is_threaded(rest, page_bits, before, index_before, before.size)
  require 0 <= page < index_before.size, next == 0xffff or next >= offset + 8
  require index.size == index_before.size,
    every other, first in index {
      first == if other == page { offset } else { index_before[other] }
    }

  require after.size == before.size,
    every at in 0..after.size {
      after[at] == before[at] or pointer.offset <= at < pointer.offset + 8
    }

  require slot_at(after, pointer.offset) / 0x1_0000 == pointer.target
  require slot_at(after, pointer.offset) % 0x1_0000
    == if next == 0xffff { 0 } else { next - offset }

  claim can_thread(all, page_bits, after.size)
  claim is_threaded(all, page_bits, after, index, after.size)

  prove starts_chain(rest, page_bits, page, next, before.size)

  prove leads_on(
    all,
    page_bits,
    pointer.offset,
    slot_at(after, pointer.offset) % 0x1_0000,
    after.size,
  )
  prove every other in rest {
    leads_on(all, page_bits, other.offset, slot_at(before, other.offset) % 0x1_0000, after.size)
  }
}

// The next slot in order can be linked from the one before it, or from the index if it's the first
// of its page.
pub proof fn add_at_end(
  pointers: [Pointer],
  previous: Int,
  slot: Int,
  page_bits: PageBits,
  before: [u8],
  index_before: [u16],
  after: [u8],
  index: [u16],
) {
  spec page = slot >> page_bits
  spec is_first = previous < 0 or previous >> page_bits != page

  require can_thread(pointers, page_bits, before.size)
  require is_threaded(pointers, page_bits, before, index_before, previous)
  require previous < 0 or has_slot(pointers, previous), previous < slot, has_slot(pointers, slot)
  require every pointer in pointers { not previous < pointer.offset < slot }
  require index.size == index_before.size,
    every other, first in index {
      first
        == if is_first and other == page { slot - (page << page_bits) } else { index_before[other] }
    }

  require after.size == before.size,
    every at in 0..after.size {
      after[at] == before[at] or (not is_first and previous <= at < previous + 2)
    }

  require is_first or after.le16(previous) == slot - previous

  claim is_threaded(pointers, page_bits, after, index, slot)

  prove every other, first in index { starts_chain(pointers, page_bits, other, first, slot) }
}

pub proof fn order_is_ignored(
  a: [Pointer],
  b: [Pointer],
  page_bits: PageBits,
  contents: [u8],
  index: [u16],
) {
  require is_permutation(a, b), is_threaded(a, page_bits, contents, index, contents.size)
  claim is_threaded(b, page_bits, contents, index, contents.size)
}

// From any of a page's slots, its chain is sound and has just the pointers from there on.
pub proof fn chain_has_pointers(
  contents: [u8],
  pointers: [Pointer],
  page_bits: PageBits,
  chained: [u8],
  index: [u16],
  page: Int,
  stored: [u8],
  slot: Int,
  targets: Targets,
  base: Int,
  by_name: [u64],
  addresses: [u64],
  offset: Int,
) {
  spec start = page << page_bits
  spec names = chain.imports_of(stored, slot, targets)

  require can_thread(pointers, page_bits, contents.size)
  require targets_at_most(pointers, targets.image_size + targets.name_count)
  require changes_only_slots(pointers, contents, chained)
  require is_threaded(pointers, page_bits, chained, index, chained.size)
  require page >= 0,
    stored.size == 1 << page_bits,
    every i, byte in stored { byte == (chained.get(start + i) else 0) }
  require 0 <= slot < stored.size, has_slot(pointers, start + slot), 0 <= offset < stored.size
  decreases stored.size - slot

  claim chain.is_sound(stored, slot, targets)
  claim every one in pointers {
    if start + slot <= one.offset < start + stored.size and one.target > targets.image_size {
      names.has(one.target - targets.image_size - 1)
    }
  }

  claim if addresses.size == names.size
      and (every i, name in names { by_name.get(name) == addresses[i] }) {
    chain.fixed_byte(stored, slot, base, targets, addresses, offset)
      == if offset < slot {
        stored[offset]
      } else {
        relocated_byte(contents, pointers, base, targets.image_size, by_name, start + offset)
      }
  }

  if pointers.first_where(pointer => pointer.offset == start + slot) is some(pointer) {
    distance = slot_at(chained, pointer.offset) % 0x1_0000
    prove pointer.offset >> page_bits == page and slot + 8 <= stored.size
    prove stored.load_le64(slot) == slot_at(chained, pointer.offset)
    prove leads_on(pointers, page_bits, pointer.offset, distance, chained.size)

    prove every other in pointers {
      if other.offset <= start + offset < other.offset + 8 { other.offset >> page_bits == page }
    }

    if distance != 0 {
      chain_has_pointers(
        contents,
        pointers,
        page_bits,
        chained,
        index,
        page,
        stored,
        slot + distance,
        targets,
        base,
        by_name,
        if pointer.target > targets.image_size and addresses.size > 0 {
          addresses[1..]
        } else {
          addresses
        },
        offset,
      )
    }
  }
}
