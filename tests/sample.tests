// Three libraries that point into each other, for the tests of imports.

import fixups { Export, Image, Import, LibraryId, Pager, Pointer, ProcessId }

// An image of zeros, in pages of 4,096 bytes.
pub fn image_of(
  page_count: Size,
  pointers: [(Int, Int)] = [],
  exports: [(Str, Int)] = [],
  imports: [(Int, Str)] = [],
) -> Image {
  Image.build(
    List.filled(page_count * 4096, u8(0)),
    pointers.map(((offset, target)) => Pointer { offset, target }),
    exports: exports.map(((name, offset)) => Export { name, offset }),
    imports: imports.map(((offset, name)) => Import { offset, name }),
  )
}

// Page 0 is plain, and page 1 has a pointer. Page 2 imports alloc and has a pointer, and page 3
// imports free.
pub fn libui() -> Image {
  image_of(4, [(4096, 16), (8200, 24)], imports: [(8192, "alloc"), (12_288, "free")])
}

pub data System { pager: Pager, libbase: LibraryId, libdebug: LibraryId, libui: LibraryId }

pub fn System.new(is_reopened: Bool = false) -> System {
  var images: List<Image> = [
    image_of(1, exports: [("alloc", 16), ("free", 32)]),
    image_of(1, exports: [("alloc", 64)]),
    libui(),
  ]

  if is_reopened { images = images.map(image => Image.open(image.bytes)) }
  var pager = Pager.new()
  libbase = pager.add_library("libbase", images[0])
  libdebug = pager.add_library("libdebug", images[1])
  System { libbase, libdebug, libui: pager.add_library("libui", images[2]), pager }
}

pub fn System.start(edit self, name: Str, mappings: [(LibraryId, u64)]) -> ProcessId {
  process = @pager.spawn(name)
  for (library, base) in mappings { @pager.map(process, library, base) }
  process
}

pub fn System.fixed_pages(self) -> Int { @pager.usage().fixed_pages }

// All three have libui and libbase at the same addresses, but tester has libdebug before them. Each
// has read all of libui. Returns editor, viewer and tester.
pub fn System.start_three(edit self) -> (ProcessId, ProcessId, ProcessId) {
  usual: List<(LibraryId, u64)> = [(@libui, 0x1_0000), (@libbase, 0x5_0000)]
  editor = @start("editor", usual)
  viewer = @start("viewer", usual)
  tester = @start("tester", [(@libdebug, u64(0x6_0000))] + usual)
  for process in [editor, viewer, tester] { _ = @pager.read(process, 0x1_0000, 16_384) }
  (editor, viewer, tester)
}

// Different libraries give alloc the same address, and tester lacks free. Returns editor and
// tester.
pub fn System.start_two(edit self) -> (ProcessId, ProcessId) {
  editor = @start("editor", [(@libui, 0x1_0000), (@libbase, 0x5_0000)])
  (editor, @start("tester", [(@libui, 0x1_0000), (@libdebug, 0x4_ffd0)]))
}
