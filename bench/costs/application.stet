// A large application: 600 libraries of four pages, each of which imports 2,048 names from 256 of
// them, and exports as many.
import fixups { Export, Image, Import, LibraryId, Pager, ProcessId }

pub const page_size = 4096
pub const library_count = 600
pub const page_count = 4
pub const slot_count = page_count * page_size / 8

pub data Application { pager: Pager, libraries: List<LibraryId> }

// In the libraries from `first_common` on, the first 512 exports have the same names.
pub fn Application.new(first_common: Int = library_count) -> Application {
  var pager = Pager.new()
  libraries = List.filled_by(library_count, i => {
    exports = List.filled_by(slot_count, slot => name_of(i, slot, first_common))
    imports = List.filled_by(
      slot_count,
      slot => name_of((i + slot / 8) % library_count, slot, first_common),
    )
    pager.add_library("lib{i}", image_of(exports, imports))
  })

  Application { pager, libraries }
}

fn name_of(library: Int, slot: Int, first_common: Int) -> Text {
  if library >= first_common and slot < 512 { "f{slot}" } else { "lib{library}_f{slot}" }
}

// An image of zeros. Each export's offset is its position, and each slot is an import.
pub fn image_of(exports: [Text], imports: [Text]) -> Image {
  Image.build(
    List.filled(max(exports.size, 8 * imports.size).round_up(page_size), u8(0)),
    [],
    exports: List.filled_by(exports.size, i => Export { name: exports[i], offset: i }),
    imports: List.filled_by(imports.size, i => Import { offset: 8 * i, name: imports[i] }),
  )
}

pub fn base_of(library: Int) -> u64 { u64((library + 1) << 20) }

// Starts a process with every library. Those that it has moved are a page higher than usual.
pub fn Application.start(edit self, moved: [Int] = []) -> ProcessId {
  process = @pager.spawn("app")
  for i, library in @libraries {
    @pager.map(process, library, base_of(i) + if moved.has(i) { page_size } else { 0 })
  }

  process
}
