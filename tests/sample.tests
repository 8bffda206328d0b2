// Libraries that point into each other, for the tests of imports.

import fixups { Image, LibraryId, Pager, ProcessId }
import ./helpers { image_of, start }

pub data Sample { libbase: LibraryId, libdebug: LibraryId, libui: LibraryId }

// Page 0 is plain, and page 1 has a pointer. Page 2 imports alloc and has a pointer, and page 3
// imports free.
pub fn libui_image() -> Image {
  image_of(4, [(4096, 16), (8200, 24)], imports: [(8192, "alloc"), (12_288, "free")])
}

pub fn add_sample(edit pager: Pager, is_reopened: Bool = false) -> Sample {
  var images: List<Image> = [
    image_of(1, exports: [("alloc", 16), ("free", 32)]),
    image_of(1, exports: [("alloc", 64)]),
    libui_image(),
  ]

  if is_reopened { images = images.map(image => Image.open(image.bytes)) }
  libbase = pager.add_library("libbase", images[0])
  libdebug = pager.add_library("libdebug", images[1])
  Sample { libbase, libdebug, libui: pager.add_library("libui", images[2]) }
}

// All three have libui and libbase at the same addresses, but tester has libdebug before them. Each
// has read all of libui. Returns editor, viewer and tester.
pub fn start_three(edit pager: Pager, ids: Sample) -> (ProcessId, ProcessId, ProcessId) {
  usual: List<(LibraryId, u64)> = [(ids.libui, 0x1_0000), (ids.libbase, 0x5_0000)]
  editor = start(edit pager, "editor", usual)
  viewer = start(edit pager, "viewer", usual)
  tester = start(edit pager, "tester", [(ids.libdebug, u64(0x6_0000))] + usual)
  for process in [editor, viewer, tester] { _ = pager.read(process, 0x1_0000, 16_384) }
  (editor, viewer, tester)
}

// Different libraries give alloc the same address, and tester lacks free. Returns editor and
// tester.
pub fn start_two(edit pager: Pager, ids: Sample) -> (ProcessId, ProcessId) {
  editor = start(edit pager, "editor", [(ids.libui, 0x1_0000), (ids.libbase, 0x5_0000)])
  (editor, start(edit pager, "tester", [(ids.libui, 0x1_0000), (ids.libdebug, 0x4_ffd0)]))
}

// Adds libhost, which imports run at 0, and libplug, which exports it at 16.
pub fn add_host_and_plugin(edit pager: Pager) -> (LibraryId, LibraryId) {
  libhost = pager.add_library("libhost", image_of(1, imports: [(0, "run")]))
  (libhost, pager.add_library("libplug", image_of(1, exports: [("run", 16)])))
}
