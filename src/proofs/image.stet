// Why an image that was built loads as its list of pointers says.

part of image

proof fn loads_as_listed(
  image: Image,
  contents: [u8],
  pointers: [Pointer],
  chained: [u8],
  index: [u16],
) {
  spec size = image.page_count << image.page_bits

  require can_thread(pointers, image.page_bits, contents.size), contents.size <= size
  require threaded.changes_only_slots(pointers, contents, chained)
  require threaded.is_threaded(pointers, image.page_bits, chained, index, chained.size)
  require every at in 0..size { image.bytes[at] == (chained.get(at) else 0) }
  require index.size == image.page_count,
    every page, first in index { image.index_entry(page) == first }

  claim image.is_sound() and image.relocates(contents, pointers)

  prove every page in 0..image.page_count { image.is_sound_page(page) } by {
    page_loads_as_listed(image, contents, pointers, chained, index, page, 0, 0)
  }

  prove every base: u64 {
    every at in 0..size {
      image.loaded_byte(base, at) == relocated_byte(contents, pointers, base, at)
    }
  } by {
    page = at >> image.page_bits
    page_loads_as_listed(
      image,
      contents,
      pointers,
      chained,
      index,
      page,
      base,
      at - (page << image.page_bits),
    )
  }
}

proof fn page_loads_as_listed(
  image: Image,
  contents: [u8],
  pointers: [Pointer],
  chained: [u8],
  index: [u16],
  page: Int,
  base: Int,
  offset: Int,
) {
  spec size = image.page_count << image.page_bits
  spec start = page << image.page_bits

  require can_thread(pointers, image.page_bits, contents.size), contents.size <= size
  require threaded.changes_only_slots(pointers, contents, chained)
  require threaded.is_threaded(pointers, image.page_bits, chained, index, chained.size)
  require every at in 0..size { image.bytes[at] == (chained.get(at) else 0) }
  require index.size == image.page_count,
    0 <= page < index.size,
    image.index_entry(page) == index[page]
  require 0 <= offset < 1 << image.page_bits

  claim image.is_sound_page(page)
  claim image.fixed_byte(page, base, offset)
    == relocated_byte(contents, pointers, base, start + offset)

  stored = image.page_in_file(page)
  prove every pointer in pointers {
    if pointer.offset <= start + offset < pointer.offset + 8 {
      pointer.offset >> image.page_bits == page
    }
  }

  if image.has_chain(page) {
    threaded.chain_has_pointers(
      contents,
      pointers,
      image.page_bits,
      chained,
      index,
      page,
      stored,
      index[page],
      size,
      base,
      offset,
    )
  }
}
