// Puts imports in an image's chains. Each is threaded as a stand-in, which is a pointer whose
// target is beyond the image's end, and gives the number of its name (chain.stet).

must not panic

import ./image { Addresses, BuildError, PageBits, Pointer }
import ./symbols { are_distinct }
import ./threaded { can_thread, changes_only_slots, is_threaded, relocated_byte, targets_at_most }
import ./threading

// The eight bytes at `offset` point to whatever is exported as `name`.
pub data Import { offset: Int, name: Text }

// Returns each name once, and a stand-in for each import.
pub fn number_names(imports: [Import], image_size: Size) -> (List<Text>, List<Pointer>) {
  claim terminates
  claim are_distinct(result.0) and stand_for(result.1, imports, result.0, image_size)

  var names = List<Text>(), numbers = Map<Text, Size>(), stand_ins = List<Pointer>()
  for one in imports {
    invariant every number, name in names { numbers.get(name) == number }
    invariant every name: Text {
      if numbers.get(name) is some(number) { names.get(number) == name }
    }

    number = numbers.get_or_insert(one.name, names.size)
    if number == names.size { names.push(one.name) }
    stand_ins.push(Pointer { offset: one.offset, target: image_size + 1 + number })
  }

  (names, stand_ins)
}

// Writes the slot of every pointer and import, and returns the index.
pub fn thread(
  pointers: [Pointer],
  imports: [Import],
  stand_ins: [Pointer],
  page_bits: PageBits,
  page_count: Size,
  edit contents: [u8],
) -> List<u16> fails BuildError {
  require contents.size <= page_count << page_bits, stand_ins.size == imports.size
  spec slots = pointers + stand_ins
  claim succeeds
    == (can_thread(slots, page_bits, contents.size) and targets_at_most(pointers, contents.size))
  claim if succeeds {
    result.size == page_count and changes_only_slots(slots, old contents, contents)
  }

  claim if succeeds {
    is_threaded(slots, page_bits, contents, result, contents.size)
  }

  size = contents.size
  if imports.is_empty() {
    return threading.thread(pointers, page_bits, page_count, size, edit contents)
  }

  // Only a stand-in may lead beyond the contents.
  for pointer in pointers { threading.check(pointer, page_bits, size, size) }
  var all = copy pointers
  all.extend(stand_ins)
  threading.thread(all, page_bits, page_count, Int.max_value(), edit contents) catch refusal {
    fail blame_import(refusal, imports, stand_ins)
  }
}

// If it's a stand-in that was refused, this names its import instead.
fn blame_import(take refusal: BuildError, imports: [Import], stand_ins: [Pointer]) -> BuildError {
  require stand_ins.size == imports.size

  match refusal {
    :slot_outside_image(slot) if stand_ins.find(slot) is some(i) =>
      :import_outside_image(imports[i])
    :straddles_pages(slot) if stand_ins.find(slot) is some(i) => :import_straddles_pages(imports[i])
    :overlaps(slot) if stand_ins.find(slot) is some(i) => :import_overlaps(imports[i])
    else => refusal
  }
}

// What a classic loader, which has the lists of pointers and imports, puts at an offset.
pub spec fn linked_byte(
  contents: [u8],
  pointers: [Pointer],
  imports: [Import],
  base: Int,
  known: Addresses,
  at: Int,
) -> Int {
  if pointers.first_where(pointer => pointer.offset <= at < pointer.offset + 8) is some(pointer) {
    return ((base + pointer.target) >> (8 * (at - pointer.offset))) % 256
  }

  if imports.first_where(one => one.offset <= at < one.offset + 8) is some(one) {
    return (Int(known.get(one.name) else 0) >> (8 * (at - one.offset))) % 256
  }

  contents.get(at) else 0
}

// Whether the pointers are good, and would still be with one more in each import's slot.
pub spec fn are_good_slots(
  pointers: [Pointer],
  imports: [Import],
  page_bits: PageBits,
  size: Int,
) -> Bool {
  targets_at_most(pointers, size)
    and can_thread(
      pointers + imports.map(one => Pointer { offset: one.offset, target: 0 }),
      page_bits,
      size,
    )
}

// Whether each stand-in has its import's slot and name, and there are no other names.
pub spec fn stand_for(
  stand_ins: [Pointer],
  imports: [Import],
  names: [Text],
  image_size: Int,
) -> Bool {
  names.size <= stand_ins.size
    and stand_ins.size == imports.size
    and (every i, one in imports {
      stand_ins[i].offset == one.offset
        and names.get(stand_ins[i].target - image_size - 1) == one.name
    })
    and every name in names {
      any one in imports { one.name == name }
    }
}

pub spec fn addresses_of(names: [Text], known: Addresses) -> [u64] {
  opaque

  claim result.size == names.size
    and every i, name in names { result[i] == (known.get(name) else 0) }

  names.map(name => known.get(name) else 0)
}

// Relocating the stand-ins comes to the same as linking their imports.
pub proof fn links_as_relocated(
  contents: [u8],
  pointers: [Pointer],
  imports: [Import],
  stand_ins: [Pointer],
  names: [Text],
  image_size: Int,
  base: Int,
  known: Addresses,
  at: Int,
) {
  require targets_at_most(pointers, image_size), stand_for(stand_ins, imports, names, image_size)
  claim linked_byte(contents, pointers, imports, base, known, at) == relocated_byte(
    contents,
    pointers + stand_ins,
    base,
    image_size,
    addresses_of(names, known),
    at,
  )
}

// The stand-ins can be threaded just when their imports' slots are good, if their targets fit.
pub proof fn good_slots_thread(
  pointers: [Pointer],
  imports: [Import],
  stand_ins: [Pointer],
  names: [Text],
  page_bits: PageBits,
  size: Int,
  image_size: Int,
) {
  spec is_good = are_good_slots(pointers, imports, page_bits, size)
  spec threads =
    can_thread(pointers + stand_ins, page_bits, size) and targets_at_most(pointers, size)

  require stand_for(stand_ins, imports, names, image_size), 0 <= size <= image_size

  claim if threads {
    is_good and targets_at_most(pointers + stand_ins, image_size + names.size)
  }

  claim if is_good and (imports.is_empty() or image_size + imports.size < 1 << 48) { threads }
}

// Good slots are inside the contents, and no two share a byte.
pub proof fn slots_are_apart(pointers: [Pointer], imports: [Import], size: Int) {
  require any bits in 3..=16 { are_good_slots(pointers, imports, PageBits(bits), size) }
  claim every j, one in pointers {
    0 <= one.offset <= size - 8
      and 0 <= one.target <= size
      and every i in 0..j { are_apart(pointers[i].offset, one.offset) }
  }

  claim every j, one in imports {
    0 <= one.offset <= size - 8
      and (every pointer in pointers { are_apart(pointer.offset, one.offset) })
      and every i in 0..j { are_apart(imports[i].offset, one.offset) }
  }
}

spec fn are_apart(one: Int, other: Int) -> Bool { one + 8 <= other or other + 8 <= one }
