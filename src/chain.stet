// The chain of pointers in one page.
//
// A pointer is stored in a slot of eight bytes, at any alignment, as a little-endian number:
//
//   bits 0 to 15   the distance in bytes from this slot to the page's next one, or 0 in the last
//   bits 16 to 63  the target, as an offset from the start of the image
//
// Fixing the page replaces each slot with the image's base address plus the target.

must not panic

import ./cache

pub const slot_size = 8

// A row is as many slots as fill a line of the processor's cache.
const row_slots = 8
const row_size = row_slots * slot_size

pub type Target = u64 where it < 1 << 48

pub type Flaw =
  | leaves_page  // Some or all of the slot would be outside the page.
  | overlaps     // The slot would share bytes with the one before it.
  | target_outside_image

// The offset is that of the slot at fault, from the start of its page.
pub data Broken { offset: Size, flaw: Flaw }

pub fn encode(target: Target, distance: u16) -> u64 {
  claim target_of(result) == target and distance_of(result) == distance by bits

  (target << 16) | u64(distance)
}

fn target_of(slot: u64) -> Target { slot >> 16 }
fn distance_of(slot: u64) -> u16 { u16.wrap(slot) }

// Writes all of a stored page to `fixed`, with each slot of the chain that starts at offset `first`
// turned into a pointer. A target may be `image_size` itself, like the end of an array in C. After
// a failure, `fixed` is only partly done.
pub simd fn fix(stored: [u8], first: u16, base: u64, image_size: u64, edit fixed: [u8])
    fails Broken {
  require fixed.size == stored.size, base <= u64.max_value() - image_size
  claim terminates
  claim succeeds == is_sound(stored, first, image_size)
  claim if succeeds {
    every i in 0..stored.size { fixed[i] == fixed_byte(stored, first, base, i) }
  }

  cache.prefetch(stored)

  // A table of pointers is fixed as it's copied, a row at a time.
  var offset: Size = min(first, stored.size)
  if offset > 0 { fixed[..offset].copy_from(stored[..offset]) }
  while offset + row_size <= stored.size and fix_row(stored, offset, base, image_size, edit fixed) {
    invariant every i in 0..offset { fixed[i] == fixed_byte(stored, first, base, i) }
    invariant every i in offset..stored.size {
      fixed_byte(stored, offset, base, i) == fixed_byte(stored, first, base, i)
    }

    offset += row_size
  }

  fixed[offset..].copy_from(stored[offset..])
  fix_slots(stored, max(first, offset), base, image_size, edit fixed)
}

// Fixes a row if each of its slots has a good target and leads straight to the next. Otherwise it
// changes nothing, and returns false.
inline fn fix_row(
  stored: [u8],
  offset: Size,
  base: u64,
  image_size: u64,
  edit fixed: [u8],
) -> Bool {
  require fixed.size == stored.size, offset + row_size <= stored.size
  require base <= u64.max_value() - image_size
  claim every i in 0..offset { fixed[i] == (old fixed)[i] }
  claim if result {
    is_sound(stored, offset + row_size, image_size) == is_sound(stored, offset, image_size)
  }

  claim if result {
    every i in offset..offset + row_size { fixed[i] == fixed_byte(stored, offset, base, i) }
  }

  claim if result {
    every i in offset + row_size..stored.size {
      fixed_byte(stored, offset + row_size, base, i) == fixed_byte(stored, offset, base, i)
    }
  }

  var slots = [u64(0); row_slots], misfits = u64(0)
  for k in 0..row_slots { slots[k] = stored.load_le64(offset + k * slot_size) }
  for k in 0..row_slots {
    invariant if misfits == 0 {
      every done in 0..k {
        slots[done] & 0xffff == slot_size and target_of(slots[done]) <= image_size
      }
    }

    misfits |= ((slots[k] & 0xffff) ^ slot_size) | u64(target_of(slots[k]) > image_size)
  }

  if misfits != 0 { return false }
  for k in 0..row_slots {
    invariant is_sound(stored, offset + k * slot_size, image_size)
      == is_sound(stored, offset, image_size)

    // The slots so far are fixed, and the rest of the chain decides every later byte.
    invariant every i in offset..offset + k * slot_size {
      fixed[i] == fixed_byte(stored, offset, base, i)
    }

    invariant every i in offset + k * slot_size..stored.size {
      fixed_byte(stored, offset + k * slot_size, base, i) == fixed_byte(stored, offset, base, i)
    }

    at = offset + k * slot_size
    fixed.store_le64(at, base + target_of(slots[k]))
    proof slot_is_fixed(stored, at, base, fixed)
  }

  true
}

// Follows a chain one slot at a time. From `first` on, `fixed` should start as a copy of the page.
inline fn fix_slots(stored: [u8], first: Size, base: u64, image_size: u64, edit fixed: [u8])
    fails Broken {
  require fixed.size == stored.size, base <= u64.max_value() - image_size
  spec was_copied = every i in first..stored.size { (old fixed)[i] == stored[i] }
  claim terminates
  claim succeeds == is_sound(stored, first, image_size)
  claim every i in 0..min(first, stored.size) { fixed[i] == (old fixed)[i] }
  claim if succeeds and was_copied {
    every i in first..stored.size { fixed[i] == fixed_byte(stored, first, base, i) }
  }

  var offset: Size = first
  loop {
    invariant is_sound(stored, offset, image_size) == is_sound(stored, first, image_size)
    invariant every i in offset..stored.size { fixed[i] == (old fixed)[i] }
    invariant every i in offset..stored.size {
      fixed_byte(stored, offset, base, i) == fixed_byte(stored, first, base, i)
    }

    invariant if was_copied {
      every i in first..min(offset, stored.size) { fixed[i] == fixed_byte(stored, first, base, i) }
    }

    if offset > stored.size - slot_size { fail Broken { offset, flaw: :leaves_page } }
    slot = stored.load_le64(offset)
    target = target_of(slot)
    if target > image_size { fail Broken { offset, flaw: :target_outside_image } }
    fixed.store_le64(offset, base + target)
    proof slot_is_fixed(stored, offset, base, fixed)

    distance = distance_of(slot)
    if distance == 0 { return }
    offset += distance
    if distance < slot_size { fail Broken { offset, flaw: :overlaps } }
  }
}

// Whether every slot of the chain from `offset` is inside the page, points inside the image, and is
// clear of the next.
pub spec fn is_sound(page: [u8], offset: Int, image_size: Int) -> Bool {
  decreases max(page.size - offset, 0)

  if offset < 0 or offset + 8 > page.size { return false }
  slot = Int(page.load_le64(offset))
  distance = slot % 0x1_0000
  slot / 0x1_0000 <= image_size
    and (distance == 0 or (distance >= 8 and is_sound(page, offset + distance, image_size)))
}

// What byte `i` of a page should be, once the sound chain from `offset` has been fixed.
pub spec fn fixed_byte(page: [u8], offset: Int, base: Int, i: Int) -> Int {
  decreases max(page.size - offset, 0)

  if not 0 <= i < page.size { return 0 }
  if not 0 <= offset <= i or offset + 8 > page.size { return page[i] }
  slot = Int(page.load_le64(offset))
  distance = slot % 0x1_0000
  if i < offset + 8 {
    return ((base + slot / 0x1_0000) >> (8 * (i - offset))) % 256
  }

  if distance == 0 { page[i] } else { fixed_byte(page, offset + distance, base, i) }
}

// A slot that holds the base plus its target has the right bytes.
proof fn slot_is_fixed(stored: [u8], offset: Size, base: u64, fixed: [u8]) {
  require fixed.size == stored.size, offset + slot_size <= stored.size
  require fixed.load_le64(offset) == base + target_of(stored.load_le64(offset))
  claim every i in offset..offset + slot_size { fixed[i] == fixed_byte(stored, offset, base, i) }
}
