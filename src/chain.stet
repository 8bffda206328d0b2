// The chain of pointers in one page.
//
// A pointer is stored in a slot of eight bytes, at any alignment, as a little-endian number:
//
//   bits 0 to 15   the distance in bytes from this slot to the page's next one, or 0 in the last
//   bits 16 to 63  the target, as an offset from the start of the image
//
// Fixing the page replaces each slot with the image's base address plus the target.

must not panic

pub const slot_size = 8

pub type Target = u64 where it < 1 << 48

pub type Flaw =
  | leaves_page  // Some or all of the slot would be outside the page.
  | overlaps     // The slot would share bytes with the one before it.
  | target_outside_image

// The offset is that of the slot at fault, from the start of its page.
pub data Broken { offset: Size, flaw: Flaw }

pub fn encode(target: Target, distance: u16) -> u64 {
  claim target_of(result) == target and distance_of(result) == distance by bits

  (target << 16) | u64(distance)
}

fn target_of(slot: u64) -> Target { slot >> 16 }
fn distance_of(slot: u64) -> u16 { u16.wrap(slot) }

// Follows the chain that starts at offset `first` of a stored page, and writes each pointer to the
// same place in `fixed`, which should start as a copy of that page. A target may be `image_size`
// itself, like the end of an array in C. After a failure, `fixed` is only partly done.
pub fn fix(stored: [u8], first: u16, base: u64, image_size: u64, edit fixed: [u8]) fails Broken {
  require fixed.size == stored.size, base <= u64.max_value() - image_size
  claim terminates
  claim succeeds == is_sound(stored, first, image_size)
  claim if succeeds and old fixed == stored {
    every i in 0..stored.size { fixed[i] == fixed_byte(stored, first, base, i) }
  }

  var offset: Size = first
  loop {
    invariant is_sound(stored, offset, image_size) == is_sound(stored, first, image_size)
    invariant every i in offset..stored.size { fixed[i] == (old fixed)[i] }
    invariant every i in offset..stored.size {
      fixed_byte(stored, offset, base, i) == fixed_byte(stored, first, base, i)
    }

    invariant if old fixed == stored {
      every i in 0..min(offset, stored.size) { fixed[i] == fixed_byte(stored, first, base, i) }
    }

    if offset > stored.size - slot_size { fail Broken { offset, flaw: :leaves_page } }
    slot = stored.load_le64(offset)
    target = target_of(slot)
    if target > image_size { fail Broken { offset, flaw: :target_outside_image } }
    fixed.store_le64(offset, base + target)

    distance = distance_of(slot)
    if distance == 0 { return }
    offset += distance
    if distance < slot_size { fail Broken { offset, flaw: :overlaps } }
  }
}

// Whether every slot of the chain from `offset` is inside the page, points inside the image, and is
// clear of the next.
pub spec fn is_sound(page: [u8], offset: Int, image_size: Int) -> Bool {
  decreases max(page.size - offset, 0)

  if offset < 0 or offset + 8 > page.size { return false }
  slot = Int(page.load_le64(offset))
  distance = slot % 0x1_0000
  slot / 0x1_0000 <= image_size
    and (distance == 0 or (distance >= 8 and is_sound(page, offset + distance, image_size)))
}

// What byte `i` of a page should be, once the sound chain from `offset` has been fixed.
pub spec fn fixed_byte(page: [u8], offset: Int, base: Int, i: Int) -> Int {
  decreases max(page.size - offset, 0)

  if not 0 <= i < page.size { return 0 }
  if not 0 <= offset <= i or offset + 8 > page.size { return page[i] }
  slot = Int(page.load_le64(offset))
  distance = slot % 0x1_0000
  if i < offset + 8 {
    return ((base + slot / 0x1_0000) >> (8 * (i - offset))) % 256
  }

  if distance == 0 { page[i] } else { fixed_byte(page, offset + distance, base, i) }
}
