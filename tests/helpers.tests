// What the tests of a pager have in common: making images, starting processes and looking at them.

import fixups { Export, Image, Import, LibraryId, Pager, Pointer, ProcessId }

// An image of zeros, in pages of 4,096 bytes.
pub fn image_of(
  page_count: Size,
  pointers: [(Int, Int)] = [],
  exports: [(Str, Int)] = [],
  imports: [(Int, Str)] = [],
) -> Image {
  Image.build(
    List.filled(page_count * 4096, u8(0)),
    pointers.map(((offset, target)) => Pointer { offset, target }),
    exports: exports.map(((name, offset)) => Export { name, offset }),
    imports: imports.map(((offset, name)) => Import { offset, name }),
  )
}

// Starts a process, and maps each library at its base, in order.
pub fn start(edit pager: Pager, name: Str, mappings: [(LibraryId, u64)]) -> ProcessId {
  process = pager.spawn(name)
  for (library, base) in mappings { pager.map(process, library, base) }
  process
}

pub fn pointers_at(edit pager: Pager, process: ProcessId, addresses: [u64]) -> List<u64> {
  addresses.map(address => pager.read_pointer(process, address))
}

pub fn set_pointer(edit pager: Pager, process: ProcessId, address: u64, value: u64) {
  pager.write(process, address, value.le_bytes())
}

pub fn fixed_pages(pager: Pager) -> Int { pager.usage().fixed_pages }

// Returns each of a process's missing imports as "library:name".
pub fn missing(pager: Pager, process: ProcessId) -> List<Text> {
  pager.missing_imports(process).map(one => "{one.library}:{one.name}")
}
