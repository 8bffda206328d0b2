import random

const page_size = 32

// Returns a page of 0xaa bytes with these slots, each given as its offset, target and distance.
fn page_with(slots: [(Int, Target, u16)]) -> List<u8> {
  var page = List.filled(page_size, u8(0xaa))
  for (offset, target, distance) in slots { page.store_le64(offset, encode(target, distance)) }
  page
}

// Fixes a page of an image of 100 bytes, into a frame that held something else.
fn fixed(stored: [u8], first: u16, base: u64 = 0x7000) -> List<u8> {
  var page = List.filled(stored.size, u8(0xdd))
  fix(stored, first, base, Targets { image_size: 100, name_count: 0 }, [], edit page)
  page
}

expect encode(0x1234_5678_9abc, 0x0118) == 0x1234_5678_9abc_0118

test "each slot becomes an address, and the bytes between them stay" {
  page = fixed(page_with([(1, 0x10, 8), (9, 0x20, 12), (21, 0, 0)]), 1)
  expect page == [
    0xaa,
    0x10, 0x70, 0, 0, 0, 0, 0, 0,
    0x20, 0x70, 0, 0, 0, 0, 0, 0,
    0xaa, 0xaa, 0xaa, 0xaa,
    0x00, 0x70, 0, 0, 0, 0, 0, 0,
    0xaa, 0xaa, 0xaa,
  ]
}

test "a slot may end at the page's last byte" {
  expect fixed(page_with([(0, 1, 24), (24, 2, 0)]), 0).le64(24) == 0x7002
}

test "a chain that leaves its page is rejected" {
  offset = each(25, 31, 32, 33, 0xffff)
  leaves = Broken { offset, flaw: :leaves_page }
  expect fixed(page_with([(0, 1, u16(offset))]), 0) fails Broken(broken) and broken == leaves
  expect fixed(page_with([]), u16(offset)) fails Broken(broken) and broken == leaves
}

test "the longest distance doesn't wrap back into the page" {
  page = page_with([(0, 1, 0), (8, 1, 0xfff8)])
  expect fixed(page, 8) fails Broken { offset: 0x1_0000, flaw: :leaves_page }
}

test "slots can't overlap" {
  expect fixed(page_with([(8, 1, u16(each(1..8)))]), 8) fails Broken { flaw: :overlaps, .. }
}

test "a target may be the image's end, even at the top of memory, but no further" {
  expect fixed(page_with([(0, 100, 0)]), 0, u64.max_value() - 100).le64(0) == u64.max_value()
  expect fixed(page_with([(8, 101, 0)]), 8) fails Broken { offset: 8, flaw: :target_outside_image }
}

// The same, by copying the page and then following its chain one slot at a time.
fn plainly_fixed(stored: [u8], first: u16, base: u64) -> List<u8> {
  var page = copy stored, offset: Size = first
  loop {
    slot = stored.le64(offset) else fail Broken { offset, flaw: :leaves_page }
    if slot >> 16 > 100 { fail Broken { offset, flaw: :target_outside_image } }
    page.store_le64(offset, base + (slot >> 16))

    distance = u16.wrap(slot)
    if distance == 0 { return page }
    offset += distance
    if distance < 8 { fail Broken { offset, flaw: :overlaps } }
  }
}

fn expect_as_plain(stored: [u8], first: u16, base: u64) {
  expected = plainly_fixed(stored, first, base) catch refusal {
    expect fixed(stored, first, base) fails Broken(broken) and broken == refusal
    return
  }

  expect fixed(stored, first, base) == expected
}

test "a table is fixed as it would be a slot at a time, whichever slot ends or breaks it" {
  first = u16(each(0, 3, 8, 64))
  base = each(u64(0x7001), u64.max_value() - 100)
  var rng = random.new(1)
  var endless = rng.bytes(192)
  for offset in Int(first)..=184 by 8 { endless.store_le64(offset, encode(u64(rng.below(101)), 8)) }
  expect_as_plain(endless, first, base)

  var sound = copy endless
  sound.store_le16(184 - (184 - Int(first)) % 8, 0)
  for offset in Int(first)..=184 by 8 {
    for slot in [encode(100, 8), encode(101, 8), encode(1 << 47, 8), 0, 7, 9, 16, 0x108] {
      var page = copy sound
      page.store_le64(offset, slot)
      expect_as_plain(page, first, base)
    }
  }
}
