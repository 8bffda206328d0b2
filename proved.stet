// The laws about several calls that README.md's "What's proved" rests on. Each `pub fn` is one, and
// claims to return true for every input. Only tests call them, and users can't import this file.

import ./src/image { Image, Pointer, loaded_imports_lead_to_suppliers, same_with_more_names }
import ./src/importing { Import, linked_byte, slots_are_apart }
import ./src/libraries { LibraryId }
import ./src/pager { Pager }
import ./src/process { ProcessId }
import ./src/symbols { Export }

// An image that's built, saved, opened and loaded has the base plus the target at each pointer that
// was listed, its name's address at each import, and the contents everywhere else. It loads exactly
// when it fits at the base and each import has an address.
pub fn load_undoes_build(
  contents: [u8],
  pointers: [Pointer],
  page_size: Int,
  exports: [Export],
  imports: [Import],
  base: u64,
  addresses: Map<Text, u64>,
) -> ProofOnly<Bool> {
  claim result

  built = Image.build(contents, pointers, page_size, exports, imports) catch _ {
    return proof_only(true)
  }

  opened = Image.open(built.bytes) catch _ { return proof_only(false) }
  spec is_supplied = every one in imports { addresses.has(one.name) }
  memory = opened.load(base, addresses) catch _ {
    return proof_only(base + opened.size() >= 1 << 64 or not is_supplied)
  }

  prove is_supplied and every at, byte in memory {
    byte == linked_byte(contents, pointers, imports, base, SpecMap.of(addresses), at)
  }

  proof slots_are_apart(pointers, imports, contents.size)
  prove every pointer in pointers { memory.le64(pointer.offset) == base + pointer.target } by {
    prove every k in 0..8 {
      memory[pointer.offset + k] == ((base + pointer.target) >> (8 * k)) % 256
    }
  }

  prove every one in imports { memory.le64(one.offset) == addresses.get(one.name) } by {
    prove every k in 0..8 {
      memory[one.offset + k] == (Int(addresses[one.name]) >> (8 * k)) % 256
    }
  }

  spec keeps_the_rest = every at, byte in memory {
    byte == (contents.get(at) else 0)
      or (any pointer in pointers { pointer.offset <= at < pointer.offset + 8 })
      or any one in imports { one.offset <= at < one.offset + 8 }
  }

  proof_only(
    is_supplied
      and opened.has_exports(exports)
      and memory.size == contents.size.round_up(page_size)
      and (every pointer in pointers { memory.le64(pointer.offset) == base + pointer.target })
      and (every one in imports { memory.le64(one.offset) == addresses.get(one.name) })
      and keeps_the_rest
  )
}

// In a page that has just been fixed, each import holds its supplier's address. So one in a private
// page does too, until the process overwrites it, and those are the imports that Pager.unmap's
// claims protect.
pub fn fixed_imports_lead_to_suppliers(
  image: Image,
  page: Size,
  base: u64,
  addresses: Map<Text, u64>,
) -> ProofOnly<Bool> {
  require page < image.page_count, image.fits_at(base)
  claim result

  fixed = image.fixed_page(page, base, addresses) catch _ { return proof_only(true) }
  spec known = SpecMap.of(addresses)
  spec count = image.page_names(page).size
  prove every nth in 0..count { image.leads_to_supplier(page, nth, fixed, known) } by {
    loaded_imports_lead_to_suppliers(image, page, base, known, fixed, nth)
  }

  proof_only(every nth in 0..count { image.leads_to_supplier(page, nth, fixed, known) })
}

// Any call that can change a pager, for any of its processes.
pub type Call =
  | add_library(Image)
  | spawn
  | exit(ProcessId)
  | map(ProcessId, LibraryId, u64)
  | unmap(ProcessId, LibraryId, u64)
  | read(ProcessId, u64, Size)
  | read_pointer(ProcessId, u64)
  | write(ProcessId, u64, List<u8>)
  | drop_page(ProcessId, u64)
  | drop_fixed_pages

// A page that's fixed on demand is identical to one that's fixed at load time, whatever the pager
// held before. A process maps an image that can be loaded, and then anybody makes any calls, drops
// included. Until it ends or unmaps something, each byte that it reads is the one that it last
// wrote there, or else the one that loading gives.
pub fn pager_matches_load(
  take pager: Pager,
  image: Image,
  base: u64,
  history: [Call],
  offset: Size,
) -> Bool {
  require offset < image.size()
  claim result

  loaded = image.load(base) catch _ { return true }
  library = pager.add_library("library", image)
  process = pager.spawn("app")
  pager.map(process, library, base) catch _ { return false }
  proof same_with_more_names(
    image,
    base,
    offset,
    SpecMap.of(Map<Text, u64>()),
    pager.known_to(process),
  )
  keeps_reading(pager, process, base + u64(offset), loaded[offset], history)
}

// The same with imports, in a process that may have mapped anything before. The image is loaded
// with the addresses of the earlier mappings' exports, and of its own for any other name.
pub fn imports_match_load(
  take pager: Pager,
  process: ProcessId,
  image: Image,
  base: u64,
  addresses: Map<Text, u64>,
  history: [Call],
  offset: Size,
) -> Bool {
  require offset < image.size()
  proved require every name: Text {
    addresses.get(name)
      == (pager.known_to(process).get(name) else image.exported_at(base).get(name))
  }

  claim result

  loaded = image.load(base, addresses) catch _ { return true }
  library = pager.add_library("library", image)
  pager.map(process, library, base) catch _ { return true }
  proof same_with_more_names(image, base, offset, SpecMap.of(addresses), pager.known_to(process))
  keeps_reading(pager, process, base + u64(offset), loaded[offset], history)
}

// Once a process can read a byte, only its own writes and unmaps change it. Later mappings don't,
// and nor do drops or other processes. Pager.unmap's claims say what its own unmaps do.
fn keeps_reading(
  take pager: Pager,
  process: ProcessId,
  watched: u64,
  first: u8,
  history: [Call],
) -> Bool {
  proved require pager.is_running(process) and pager.byte_at(process, watched) == Int(first)
  claim result

  var expected = first
  for call in history {
    invariant pager.is_running(process) and pager.byte_at(process, watched) == Int(expected)

    match call {
      :add_library(other) => _ = pager.add_library("other", other)
      :spawn => _ = pager.spawn("other")
      :exit(caller) => if caller != process { _ = pager.exit(caller) }
      :map(caller, other, address) => pager.map(caller, other, address) catch _ {}
      :unmap(caller, other, base) => if caller != process {
        pager.unmap(caller, other, base) catch _ {}
      }
      :read(caller, address, size) => _ = pager.read(caller, address, size) catch _ { continue }
      :read_pointer(caller, address) => _ = pager.read_pointer(caller, address) catch _ { continue }
      :write(caller, address, bytes) => {
        pager.write(caller, address, bytes) catch _ { continue }
        if caller == process and address <= watched and watched - address < bytes.size {
          expected = bytes[Int(watched - address)]
        }
      }
      :drop_page(caller, address) => _ = pager.drop_page(caller, address) catch _ { continue }
      :drop_fixed_pages => pager.drop_fixed_pages()
    }
  }

  seen = pager.read(process, watched, 1) catch _ { return false }
  seen == [expected]
}
