// The chain of pointers in one page.
//
// A pointer is stored in a slot of eight bytes, at any alignment, as a little-endian number:
//
//   bits 0 to 15   the distance in bytes from this slot to the page's next one, or 0 in the last
//   bits 16 to 63  the target, as an offset from the start of the image
//
// Fixing the page replaces each slot with the image's base address plus the target.
//
// The targets just beyond the image's end stand for the names that it imports, in order, and such a
// slot is replaced with its name's address. Here `addresses` has one for each import's slot, in the
// order of the chain.

must not panic

import ./cache

pub const slot_size = 8

// A row is as many slots as fill a line of the processor's cache.
const row_slots = 8
const row_size = row_slots * slot_size

pub type Target = u64 where it < 1 << 48

pub type Flaw =
  | leaves_page           // Some or all of the slot would be outside the page.
  | overlaps              // The slot would share bytes with the one before it.
  | target_outside_image  // Nor does it stand for a name.

// What a slot may lead to: an offset up to `image_size`, or one of `name_count` imported names.
pub data Targets { image_size: u64, name_count: Size }

// The offset is that of the slot at fault, from the start of its page.
pub data Broken { offset: Size, flaw: Flaw }

pub fn encode(target: Target, distance: u16) -> u64 {
  claim target_of(result) == target and distance_of(result) == distance by bits

  (target << 16) | u64(distance)
}

fn target_of(slot: u64) -> Target { slot >> 16 }
fn distance_of(slot: u64) -> u16 { u16.wrap(slot) }

// Writes all of a stored page to `fixed`, with each slot of the chain that starts at offset `first`
// turned into a pointer. A target may be `image_size` itself, like the end of an array in C. After
// a failure, `fixed` is only partly done.
pub simd fn fix(
  stored: [u8],
  first: u16,
  base: u64,
  targets: Targets,
  addresses: [u64],
  edit fixed: [u8],
) fails Broken {
  require fixed.size == stored.size, base <= u64.max_value() - targets.image_size
  proved require addresses.size == imports_of(stored, first, targets).size
  claim terminates
  claim succeeds == is_sound(stored, first, targets)
  claim if succeeds {
    every i in 0..stored.size {
      fixed[i] == fixed_byte(stored, first, base, targets, addresses, i)
    }
  }

  cache.prefetch(stored)

  // A table of pointers is fixed as it's copied, a row at a time.
  var offset: Size = min(first, stored.size)
  if offset > 0 { fixed[..offset].copy_from(stored[..offset]) }
  while offset + row_size <= stored.size
      and fix_row(stored, offset, base, targets, addresses, edit fixed) {
    invariant every i in 0..offset {
      fixed[i] == fixed_byte(stored, first, base, targets, addresses, i)
    }

    invariant every i in offset..stored.size {
      fixed_byte(stored, offset, base, targets, addresses, i)
        == fixed_byte(stored, first, base, targets, addresses, i)
    }

    offset += row_size
  }

  fixed[offset..].copy_from(stored[offset..])
  fix_slots(stored, max(first, offset), base, targets, addresses, edit fixed)
}

// Fixes a row if each of its slots has a good target and leads straight to the next. Otherwise it
// changes nothing, and returns false.
inline fn fix_row(
  stored: [u8],
  offset: Size,
  base: u64,
  targets: Targets,
  addresses: [u64],
  edit fixed: [u8],
) -> Bool {
  require fixed.size == stored.size, offset + row_size <= stored.size
  require base <= u64.max_value() - targets.image_size
  claim every i in 0..offset { fixed[i] == (old fixed)[i] }
  claim if result {
    is_sound(stored, offset + row_size, targets) == is_sound(stored, offset, targets)
      and imports_of(stored, offset + row_size, targets) == imports_of(stored, offset, targets)
  }

  claim if result {
    every i in offset..offset + row_size {
      fixed[i] == fixed_byte(stored, offset, base, targets, addresses, i)
    }
  }

  claim if result {
    every i in offset + row_size..stored.size {
      fixed_byte(stored, offset + row_size, base, targets, addresses, i)
        == fixed_byte(stored, offset, base, targets, addresses, i)
    }
  }

  var slots = [u64(0); row_slots], misfits = u64(0)
  for k in 0..row_slots { slots[k] = stored.load_le64(offset + k * slot_size) }
  for k in 0..row_slots {
    invariant if misfits == 0 {
      every done in 0..k {
        slots[done] & 0xffff == slot_size and target_of(slots[done]) <= targets.image_size
      }
    }

    misfits |= ((slots[k] & 0xffff) ^ slot_size) | u64(target_of(slots[k]) > targets.image_size)
  }

  if misfits != 0 { return false }
  for k in 0..row_slots {
    invariant is_sound(stored, offset + k * slot_size, targets) == is_sound(stored, offset, targets)
    invariant imports_of(stored, offset + k * slot_size, targets)
      == imports_of(stored, offset, targets)

    // The slots so far are fixed, and the rest of the chain decides every later byte.
    invariant every i in offset..offset + k * slot_size {
      fixed[i] == fixed_byte(stored, offset, base, targets, addresses, i)
    }

    invariant every i in offset + k * slot_size..stored.size {
      fixed_byte(stored, offset + k * slot_size, base, targets, addresses, i)
        == fixed_byte(stored, offset, base, targets, addresses, i)
    }

    at = offset + k * slot_size
    fixed.store_le64(at, base + target_of(slots[k]))
    proof slot_is_fixed(stored, at, base, targets, addresses, fixed)
  }

  true
}

// Follows a chain one slot at a time. From `first` on, `fixed` should start as a copy of the page.
inline fn fix_slots(
  stored: [u8],
  first: Size,
  base: u64,
  targets: Targets,
  addresses: [u64],
  edit fixed: [u8],
) fails Broken {
  require fixed.size == stored.size, base <= u64.max_value() - targets.image_size
  proved require addresses.size == imports_of(stored, first, targets).size
  spec was_copied = every i in first..stored.size { (old fixed)[i] == stored[i] }
  claim terminates
  claim succeeds == is_sound(stored, first, targets)
  claim every i in 0..min(first, stored.size) { fixed[i] == (old fixed)[i] }
  claim if succeeds and was_copied {
    every i in first..stored.size {
      fixed[i] == fixed_byte(stored, first, base, targets, addresses, i)
    }
  }

  var offset: Size = first, used: Size = 0
  loop {
    invariant is_sound(stored, offset, targets) == is_sound(stored, first, targets)
    invariant used + imports_of(stored, offset, targets).size == addresses.size
    invariant every i in offset..stored.size { fixed[i] == (old fixed)[i] }
    invariant every i in offset..stored.size {
      fixed_byte(stored, offset, base, targets, addresses[used..], i)
        == fixed_byte(stored, first, base, targets, addresses, i)
    }

    invariant if was_copied {
      every i in first..min(offset, stored.size) {
        fixed[i] == fixed_byte(stored, first, base, targets, addresses, i)
      }
    }

    if offset > stored.size - slot_size { fail Broken { offset, flaw: :leaves_page } }
    slot = stored.load_le64(offset)
    target = target_of(slot)
    spec unused = addresses[used..]
    if target <= targets.image_size {
      fixed.store_le64(offset, base + target)
    } else {
      if targets.name_of(target) is none { fail Broken { offset, flaw: :target_outside_image } }
      fixed.store_le64(offset, addresses[used])
      used += 1
    }

    proof slot_is_fixed(stored, offset, base, targets, unused, fixed)

    distance = distance_of(slot)
    if distance == 0 { return }
    offset += distance
    if distance < slot_size { fail Broken { offset, flaw: :overlaps } }
  }
}

// Returns the number of each import's name, in the order of the chain. It fails just as `fix` does.
pub fn find_imports(stored: [u8], first: u16, targets: Targets) -> List<Size> fails Broken {
  claim terminates
  claim succeeds == is_sound(stored, first, targets)
  claim if succeeds { result == imports_of(stored, first, targets) }

  var offset: Size = first, found = List<Size>()
  loop {
    invariant is_sound(stored, offset, targets) == is_sound(stored, first, targets)
    invariant found + imports_of(stored, offset, targets) == imports_of(stored, first, targets)

    if offset > stored.size - slot_size { fail Broken { offset, flaw: :leaves_page } }
    slot = stored.load_le64(offset)
    if target_of(slot) > targets.image_size {
      name = targets.name_of(target_of(slot))
        else fail Broken { offset, flaw: :target_outside_image }
      found.push(name)
    }

    distance = distance_of(slot)
    if distance == 0 { return found }
    offset += distance
    if distance < slot_size { fail Broken { offset, flaw: :overlaps } }
  }
}

// Returns where each of those imports is in the page.
pub fn find_import_offsets(stored: [u8], first: u16, targets: Targets) -> List<Size> {
  proved require is_sound(stored, first, targets)
  claim terminates
  claim result == import_offsets_of(stored, first, targets)

  var offset: Size = first, found = List<Size>()
  loop {
    invariant is_sound(stored, offset, targets)
    invariant found + import_offsets_of(stored, offset, targets)
      == import_offsets_of(stored, first, targets)

    slot = stored.load_le64(offset)
    if target_of(slot) > targets.image_size { found.push(offset) }
    if distance_of(slot) == 0 { return found }
    offset += distance_of(slot)
  }
}

// Returns the number of the name that a target beyond the image's end stands for.
inline fn Targets.name_of(self, target: Target) -> Size? {
  require target > @image_size

  number = Size(target - @image_size - 1)
  if number < @name_count { number } else { none }
}

// Whether every slot of the chain from `offset` is inside the page, points inside the image or
// stands for a name, and is clear of the next.
pub spec fn is_sound(page: [u8], offset: Int, targets: Targets) -> Bool {
  decreases max(page.size - offset, 0)

  if offset < 0 or offset + 8 > page.size { return false }
  slot = Int(page.load_le64(offset))
  distance = slot % 0x1_0000
  slot / 0x1_0000 <= targets.image_size + targets.name_count
    and (distance == 0 or (distance >= 8 and is_sound(page, offset + distance, targets)))
}

// The number of each import's name, in the chain from `offset`.
pub spec fn imports_of(page: [u8], offset: Int, targets: Targets) -> [Int] {
  decreases max(page.size - offset, 0)
  claim every name in result { 0 <= name < targets.name_count }
  claim if targets.name_count == 0 { result.is_empty() }

  if offset < 0 or offset + 8 > page.size { return [] }
  slot = Int(page.load_le64(offset))
  distance = slot % 0x1_0000
  name = slot / 0x1_0000 - targets.image_size - 1
  later = if distance == 0 { [] } else { imports_of(page, offset + distance, targets) }
  if 0 <= name < targets.name_count { [name] + later } else { later }
}

// Where each of those imports is.
pub spec fn import_offsets_of(page: [u8], offset: Int, targets: Targets) -> [Int] {
  decreases max(page.size - offset, 0)
  claim result.size == imports_of(page, offset, targets).size
  claim every at in result { 0 <= offset <= at <= page.size - 8 }

  if offset < 0 or offset + 8 > page.size { return [] }
  slot = Int(page.load_le64(offset))
  distance = slot % 0x1_0000
  name = slot / 0x1_0000 - targets.image_size - 1
  later = if distance == 0 { [] } else { import_offsets_of(page, offset + distance, targets) }
  if 0 <= name < targets.name_count { [offset] + later } else { later }
}

// What byte `i` of a page should be, once the sound chain from `offset` has been fixed.
pub spec fn fixed_byte(
  page: [u8],
  offset: Int,
  base: Int,
  targets: Targets,
  addresses: [u64],
  i: Int,
) -> Int {
  decreases max(page.size - offset, 0)

  if not 0 <= i < page.size { return 0 }
  if not 0 <= offset <= i or offset + 8 > page.size { return page[i] }
  slot = Int(page.load_le64(offset))
  distance = slot % 0x1_0000
  is_import = slot / 0x1_0000 > targets.image_size and not addresses.is_empty()
  if i < offset + 8 {
    address = if is_import { Int(addresses[0]) } else { base + slot / 0x1_0000 }
    return (address >> (8 * (i - offset))) % 256
  }

  if distance == 0 { return page[i] }
  fixed_byte(
    page,
    offset + distance,
    base,
    targets,
    if is_import { addresses[1..] } else { addresses },
    i,
  )
}

// A slot that holds the base plus its target, or its name's address, has the right bytes.
proof fn slot_is_fixed(
  stored: [u8],
  offset: Size,
  base: u64,
  targets: Targets,
  addresses: [u64],
  fixed: [u8],
) {
  spec target = target_of(stored.load_le64(offset))

  require fixed.size == stored.size, offset + slot_size <= stored.size
  require if target <= targets.image_size {
    fixed.load_le64(offset) == base + target
  } else {
    addresses.first() == fixed.load_le64(offset)
  }

  claim every i in offset..offset + slot_size {
    fixed[i] == fixed_byte(stored, offset, base, targets, addresses, i)
  }
}

// Those are the places where a fixed page has its imports' addresses.
pub proof fn imports_are_at_their_offsets(
  page: [u8],
  offset: Int,
  base: Int,
  targets: Targets,
  addresses: [u64],
  nth: Int,
  byte: Int,
) {
  spec at = import_offsets_of(page, offset, targets)[nth] + byte

  require is_sound(page, offset, targets), addresses.size == imports_of(page, offset, targets).size
  require 0 <= nth < addresses.size, 0 <= byte < 8
  decreases max(page.size - offset, 0)

  claim fixed_byte(page, offset, base, targets, addresses, at)
    == (Int(addresses[nth]) >> (8 * byte)) % 256

  slot = Int(page.load_le64(offset))
  next = offset + slot % 0x1_0000
  if slot / 0x1_0000 <= targets.image_size {
    imports_are_at_their_offsets(page, next, base, targets, addresses, nth, byte)
  } else if nth > 0 {
    imports_are_at_their_offsets(page, next, base, targets, addresses[1..], nth - 1, byte)
  }
}
