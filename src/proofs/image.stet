// Lemmas about what an image loads as, for the claims of Image.build, the pager and proved.stet.

part of image

proof fn loads_as_listed(
  image: Image,
  contents: [u8],
  pointers: [Pointer],
  imports: [Import],
  stand_ins: [Pointer],
  chained: [u8],
  index: [u16],
) {
  spec size = image.page_count << image.page_bits

  require image.is_made_from(contents, pointers + stand_ins, chained, index)
  require targets_at_most(pointers, size)
  require importing.stand_for(stand_ins, imports, image.symbols.imports, size)

  claim image.is_sound() and image.relocates(contents, pointers, imports)

  slots = pointers + stand_ins
  prove every page in 0..image.page_count { image.is_sound_page(page) } by {
    page_loads_as_listed(image, contents, slots, chained, index, page, 0, SpecMap<Text, u64>(), 0)
  }

  prove every i, one in imports {
    0 <= one.offset >> image.page_bits < image.page_count
      and image.page_names(one.offset >> image.page_bits).has(one.name)
  } by {
    prove slots[pointers.size + i] == stand_ins[i]
    page = one.offset >> image.page_bits
    page_loads_as_listed(image, contents, slots, chained, index, page, 0, SpecMap<Text, u64>(), 0)
  }

  prove every given: Map<Text, u64> {
    image.relocates_with(contents, pointers, imports, SpecMap.of(given))
  } by {
    known = SpecMap.of(given)
    if every one in imports { known.has(one.name) } {
      prove image.is_supplied(known)
      prove every base: u64 {
        every at in 0..size {
          image.loaded_byte(base, known, at)
            == importing.linked_byte(contents, pointers, imports, base, known, at)
        }
      } by {
        page = at >> image.page_bits
        offset = at - (page << image.page_bits)
        page_loads_as_listed(image, contents, slots, chained, index, page, base, known, offset)
        importing.links_as_relocated(
          contents, pointers, imports, stand_ins, image.symbols.imports, size, base, known, at,
        )
      }
    }
  }
}

// Whether an image has the pages and the index that threading these slots gave.
spec fn Image.is_made_from(
  self,
  contents: [u8],
  slots: [Pointer],
  chained: [u8],
  index: [u16],
) -> Bool {
  size = @page_count << @page_bits
  can_thread(slots, @page_bits, contents.size)
    and contents.size <= size
    and targets_at_most(slots, size + @symbols.imports.size)
    and threaded.changes_only_slots(slots, contents, chained)
    and threaded.is_threaded(slots, @page_bits, chained, index, chained.size)
    and (every at in 0..size { @bytes[at] == (chained.get(at) else 0) })
    and index.size == @page_count
    and every page, first in index { @index_entry(page) == first }
}

proof fn page_loads_as_listed(
  image: Image,
  contents: [u8],
  pointers: [Pointer],
  chained: [u8],
  index: [u16],
  page: Int,
  base: Int,
  known: Addresses,
  offset: Int,
) {
  spec size = image.page_count << image.page_bits
  spec start = page << image.page_bits
  spec by_name = importing.addresses_of(image.symbols.imports, known)

  require image.is_made_from(contents, pointers, chained, index)
  require 0 <= page < index.size, 0 <= offset < 1 << image.page_bits

  claim image.is_sound_page(page)
  claim every one in pointers {
    if one.offset >> image.page_bits == page and one.target > size {
      image.page_imports(page).has(one.target - size - 1)
    }
  }

  claim image.fixed_byte(page, base, image.page_addresses(page, known), offset)
    == relocated_byte(contents, pointers, base, size, by_name, start + offset)

  stored = image.page_in_file(page)
  prove every pointer in pointers {
    if pointer.offset <= start + offset < pointer.offset + 8 {
      pointer.offset >> image.page_bits == page
    }
  }

  if image.has_chain(page) {
    threaded.chain_has_pointers(
      contents,
      pointers,
      image.page_bits,
      chained,
      index,
      page,
      stored,
      index[page],
      image.targets_in_file(),
      base,
      by_name,
      image.page_addresses(page, known),
      offset,
    )
  }
}

// A page only depends on the addresses of its own names.
internal proof fn only_own_names(image: Image, page: Int, one: Addresses, other: Addresses) {
  claim if every name in image.page_names(page) { one.get(name) == other.get(name) } {
    image.is_supplied_page(page, one) == image.is_supplied_page(page, other)
      and image.page_addresses(page, one) == image.page_addresses(page, other)
  }
}

// A page that has all of its names isn't changed by more.
internal proof fn more_names(image: Image, page: Int, before: Addresses, after: Addresses) {
  require every name: Text { not before.has(name) or after.get(name) == before.get(name) }
  claim if image.is_supplied_page(page, before) {
    image.is_supplied_page(page, after)
      and image.page_addresses(page, after) == image.page_addresses(page, before)
  }
}

pub proof fn same_with_more_names(
  image: Image,
  base: Int,
  offset: Int,
  before: Addresses,
  after: Addresses,
) {
  require every name: Text { not before.has(name) or after.get(name) == before.get(name) }
  claim if image.loaded_byte(base, before, offset) is some(byte) {
    image.loaded_byte(base, after, offset) == byte
  }
}

// This proves the law fixed_imports_lead_to_suppliers, in proved.stet, from the image's format.
pub proof fn loaded_imports_lead_to_suppliers(
  image: Image,
  page: Int,
  base: Int,
  known: Addresses,
  bytes: [u8],
  nth: Int,
) {
  require image.is_loaded_page(page, base, known, bytes), 0 <= nth < image.page_names(page).size
  claim image.leads_to_supplier(page, nth, bytes, known)

  addresses = image.page_addresses(page, known)
  prove every byte in 0..8 {
    bytes[image.page_import_offsets(page)[nth] + byte] == (Int(addresses[nth]) >> (8 * byte)) % 256
  } by {
    chain.imports_are_at_their_offsets(
      image.page_in_file(page),
      image.index_entry(page),
      base,
      image.targets_in_file(),
      addresses,
      nth,
      byte,
    )
  }
}
