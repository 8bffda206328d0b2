// Three libraries that point into each other, for the tests of imports.

import fixups { Export, Image, Import, LibraryId, Pager, Pointer, ProcessId }

// An image of zeros, in pages of 4,096 bytes.
pub fn image_of(
  page_count: Size,
  pointers: [(Int, Int)] = [],
  exports: [(Str, Int)] = [],
  imports: [(Int, Str)] = [],
) -> Image {
  Image.build(
    List.filled(page_count * 4096, u8(0)),
    pointers.map(((offset, target)) => Pointer { offset, target }),
    exports: exports.map(((name, offset)) => Export { name, offset }),
    imports: imports.map(((offset, name)) => Import { offset, name }),
  )
}

// Page 0 is plain, and page 1 has a pointer. Page 2 imports alloc and has a pointer, and page 3
// imports free.
pub fn libui() -> Image {
  image_of(4, [(4096, 16), (8200, 24)], imports: [(8192, "alloc"), (12_288, "free")])
}

pub data System { pager: Pager, libbase: LibraryId, libdebug: LibraryId, libui: LibraryId }

pub fn System.new(is_reopened: Bool = false) -> System {
  var images: List<Image> = [
    image_of(1, exports: [("alloc", 16), ("free", 32)]),
    image_of(1, exports: [("alloc", 64)]),
    libui(),
  ]

  if is_reopened { images = images.map(image => Image.open(image.bytes)) }
  var pager = Pager.new()
  libbase = pager.add_library("libbase", images[0])
  libdebug = pager.add_library("libdebug", images[1])
  System { libbase, libdebug, libui: pager.add_library("libui", images[2]), pager }
}

pub fn System.start(edit self, name: Str, mappings: [(LibraryId, u64)]) -> ProcessId {
  process = @pager.spawn(name)
  for (library, base) in mappings { @pager.map(process, library, base) }
  process
}

pub fn System.fixed_pages(self) -> Int { @pager.usage().fixed_pages }
