// A large application: 600 libraries of four pages, each of which imports 2,048 names from 256 of
// them, and exports as many.
import fixups { Export, Image, Import, LibraryId, Pager, ProcessId }

pub const page_size = 4096
pub const library_count = 600
pub const page_count = 4
pub const slot_count = page_count * page_size / 8

// A library that has been moved is this much higher, which changes both halves of its addresses.
const move_distance = (1 << 40) + page_size

pub data Application { pager: Pager, libraries: List<LibraryId> }

pub fn Application.new(first_common: Int? = none) -> Application {
  Application.of(List.filled_by(library_count, library => library_image(library, first_common)))
}

pub fn Application.of(take images: List<Image>) -> Application {
  var pager = Pager.new(), libraries = List<LibraryId>()
  for i, image in take images { libraries.push(pager.add_library("lib{i}", image)) }
  Application { pager, libraries }
}

// In the libraries from `first_common` on, the first 512 exports have the same names.
pub fn library_image(library: Int, first_common: Int? = none) -> Image {
  exports = List.filled_by(slot_count, slot => name_of(library, slot, first_common))
  imports =
    List.filled_by(slot_count, slot => name_of(supplier_of(library, slot), slot, first_common))
  image_of(exports, imports)
}

// A page imports from 64 libraries.
pub fn supplier_of(library: Int, slot: Int) -> Int { (library + slot / 8) % library_count }

fn name_of(library: Int, slot: Int, first_common: Int?) -> Text {
  is_common = first_common is some(first) and library >= first and slot < 512
  if is_common { "f{slot}" } else { "lib{library}_f{slot}" }
}

// An image of zeros. Each export's offset is its position, and each slot is an import.
pub fn image_of(exports: [Text], imports: [Text]) -> Image {
  Image.build(
    List.filled(max(exports.size, 8 * imports.size).round_up(page_size), u8(0)),
    [],
    exports: List.filled_by(exports.size, i => Export { name: exports[i], offset: i }),
    imports: List.filled_by(imports.size, i => Import { offset: 8 * i, name: imports[i] }),
  )
}

pub fn base_of(library: Int, moved: [Int] = []) -> u64 {
  u64(((library + 1) << 20) + if moved.has(library) { move_distance } else { 0 })
}

// Starts a process with every library, each at its usual base unless it's among the moved ones.
pub fn Application.start(edit self, moved: [Int] = []) -> ProcessId {
  process = @pager.spawn("app")
  for i, library in @libraries { @pager.map(process, library, base_of(i, moved)) }
  process
}

// Reads a pointer from each page of a process that has moved no library.
pub fn Application.touch_each_page(edit self, process: ProcessId) {
  for library in 0..library_count {
    for page in 0..page_count {
      _ = @pager.read_pointer(process, base_of(library) + u64(page * page_size))
    }
  }
}

// Gives a process a library that no other has, so that it's nobody's twin. Nothing imports from it.
pub fn give_own_plugin(edit pager: Pager, process: ProcessId, number: Int) {
  plugin = pager.add_library("plug-in", image_of(["run{number}"], []))
  pager.map(process, plugin, 0)
}
