// Slow and obvious versions of building and loading, for the tests to compare with. They share no
// code with the package.

import fixups { BuildError, Export, Image, Import, Pointer }
import random

// A library as its author sees it, before there are any chains.
pub data Source {
  contents: List<u8>,
  pointers: List<Pointer>,
  page_size: Int,
  exports: List<Export> = [],
  imports: List<Import> = [],
}

// Makes up a library whose pages have no pointers, a few, or as many as fit.
pub fn random_source(seed: Int, page_size: Int, page_count: Int) -> Source {
  var rng = random.new(seed), pointers = List<Pointer>()
  size = page_size * page_count
  for start in 0..size by page_size {
    widest_gap = [0, 0, 3, page_size, 9 * page_size][rng.below(5)]
    var offset = rng.below(widest_gap + 1)
    while offset + 8 <= page_size {
      pointers.push(Pointer { offset: start + offset, target: rng.below(size + 1) })
      offset += 8 + rng.below(widest_gap + 1)
    }
  }

  if rng.chance(0.5) { rng.shuffle(edit pointers) }
  Source { contents: rng.bytes(size), pointers, page_size }
}

pub const names: List<Text> = ["b", "a", ""]

// Exports some of the names, and turns some pointers into imports. There are few offsets, so that
// different libraries often give a name the same address.
pub fn Source.add_names(edit self, edit rng: random.Rng) {
  for name in names {
    if rng.chance(0.6) {
      @exports.push(Export { name, offset: min(32 * rng.below(2), @contents.size) })
    }
  }

  for pointer in @pointers.take() {
    // The second page keeps its pointers, and the third only imports one name.
    page = pointer.offset / @page_size
    if page != 1 and rng.chance(0.5) {
      name = names[if page == 2 { 0 } else { rng.below(names.size) }]
      @imports.push(Import { offset: pointer.offset, name })
    } else {
      @pointers.push(pointer)
    }
  }
}

pub fn Source.image(self) -> Image {
  Image.build(@contents, @pointers, @page_size, @exports, @imports)
}

// Returns what a process should see. This is a classic loader, with a list of every pointer.
pub fn Source.loaded(self, base: u64, addresses: Map<Text, u64> = Map()) -> List<u8> {
  var memory = copy @contents
  for pointer in @pointers {
    put_address(edit memory, pointer.offset, base + u64(pointer.target))
  }

  for one in @imports { put_address(edit memory, one.offset, addresses[one.name]) }
  memory
}

// Returns the bytes of the image of a library without names. This sorts the pointers, and threads
// them from the last.
pub fn Source.file(self) -> List<u8> fails BuildError {
  page_count = @contents.size.ceil_div(@page_size)
  var file = copy @contents, index = List.filled(page_count, 0xffff)
  for pointer in reverse @pointers.sorted_by(pointer => pointer.offset) {
    if not 0 <= pointer.offset <= file.size - 8 { fail :slot_outside_image(pointer) }
    if pointer.target >= 1 << 48 { fail :target_too_far(pointer) }
    if not 0 <= pointer.target <= file.size { fail :target_outside_image(pointer) }
    offset = pointer.offset % @page_size
    if offset + 8 > @page_size { fail :straddles_pages(pointer) }

    edit next = index[pointer.offset / @page_size]
    if next != 0xffff and next < offset + 8 { fail :overlaps(pointer) }
    distance = if next == 0xffff { 0 } else { next - offset }
    file.store_le64(pointer.offset, u64(pointer.target) * 0x1_0000 + u64(distance))
    next = offset
  }

  file.grow_to(page_count * @page_size, 0)
  for first in index { file.put_le16(u16(first)) }
  concat([file, u64(page_count).le_bytes(), [u8(@page_size.trailing_zeros())], "FIX1"])
}

// Reads one page from an image's file, a byte at a time, or returns none if its chain is bad.
pub fn read_page(file: [u8], page_size: Int, page: Int, base: u64) -> List<u8>? {
  size = number(file, file.size - 13, 6) * page_size
  stored = file[page * page_size..(page + 1) * page_size]
  var fixed = copy stored, offset = number(file, size + 2 * page, 2)
  if offset == 0xffff { return fixed }
  loop {
    if offset + 8 > page_size { return none }
    distance = number(stored, offset, 2)
    target = number(stored, offset + 2, 6)
    if target > size or 1 <= distance <= 7 { return none }
    put_address(edit fixed, offset, base + u64(target))
    if distance == 0 { return fixed }
    offset += distance
  }
}

fn number(bytes: [u8], at: Int, size: Int) -> Int {
  var total = 0
  for byte in reverse bytes[at..at + size] { total = total * 256 + byte }
  total
}

fn put_address(edit memory: [u8], at: Int, address: u64) {
  for i in 0..8 { memory[at + i] = u8((address >> (8 * i)) % 256) }
}
