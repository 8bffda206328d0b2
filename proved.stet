// Laws about several calls. This file is only here for its claims, and users can't import it.

import idmap { Id }
import ./src/frames { Frames }
import ./src/image { Image, Pointer, same_with_more_names }
import ./src/importing { Import, linked_byte, slots_are_apart }
import ./src/libraries { LibraryId }
import ./src/pager { Pager }
import ./src/placement { FixedPage, Placement }
import ./src/process { ProcessId }
import ./src/symbols { Export }

// An image that's built, saved, opened and loaded has the base plus the target at each pointer that
// was listed, its name's address at each import, and the contents everywhere else. It loads exactly
// when it fits at the base and each import has an address.
pub fn load_undoes_build(
  contents: [u8],
  pointers: [Pointer],
  page_size: Int,
  exports: [Export],
  imports: [Import],
  base: u64,
  addresses: Map<Text, u64>,
) -> ProofOnly<Bool> {
  claim result

  built = Image.build(contents, pointers, page_size, exports, imports) catch _ {
    return proof_only(true)
  }

  opened = Image.open(built.bytes) catch _ { return proof_only(false) }
  spec is_supplied = every one in imports { addresses.has(one.name) }
  memory = opened.load(base, addresses) catch _ {
    return proof_only(base + opened.size() >= 1 << 64 or not is_supplied)
  }

  prove is_supplied and every at, byte in memory {
    byte == linked_byte(contents, pointers, imports, base, SpecMap.of(addresses), at)
  }

  proof slots_are_apart(pointers, imports, contents.size)
  prove every pointer in pointers { memory.le64(pointer.offset) == base + pointer.target } by {
    prove every k in 0..8 {
      memory[pointer.offset + k] == ((base + pointer.target) >> (8 * k)) % 256
    }
  }

  prove every one in imports { memory.le64(one.offset) == addresses.get(one.name) } by {
    prove every k in 0..8 {
      memory[one.offset + k] == (Int(addresses[one.name]) >> (8 * k)) % 256
    }
  }

  spec keeps_the_rest = every at, byte in memory {
    byte == (contents.get(at) else 0)
      or (any pointer in pointers { pointer.offset <= at < pointer.offset + 8 })
      or any one in imports { one.offset <= at < one.offset + 8 }
  }

  proof_only(
    is_supplied
      and opened.has_exports(exports)
      and memory.size == contents.size.round_up(page_size)
      and (every pointer in pointers { memory.le64(pointer.offset) == base + pointer.target })
      and (every one in imports { memory.le64(one.offset) == addresses.get(one.name) })
      and keeps_the_rest
  )
}

pub type Event = touch(Size) | drop(Size) | drop_all

// A page that's fixed on demand is identical to one that's fixed at load time, whatever was touched
// and dropped before it. It's never refused if the image can be loaded.
pub fn on_demand_matches_load(image: Image, base: u64, history: [Event], page: Size) -> Bool {
  require page < image.page_count
  claim result

  loaded = image.load(base) catch _ { return true }
  var placement = Placement.new(Id.from_number<Placement>(0), 0, Frozen.of(image), base)
  var frames = Frames<FixedPage>.new()
  for event in history {
    invariant identical(placement.image.value, image) and placement.base == base
    invariant placement.is_valid(frames)  // Every page in memory has the right bytes.

    match event {
      :touch(other) => if other < image.page_count {
        _ = placement.page_in(other, edit frames) catch _ { return false }
      }
      :drop(other) => _ = placement.drop_page(other, edit frames)
      :drop_all => placement.drop_all(edit frames)
    }
  }

  found = placement.page_in(page, edit frames) catch _ { return false }
  on_demand = if found is some(frame) {
    frames.bytes(frame, image.page_size())
  } else {
    image.stored_page(page)
  }

  start = page * image.page_size()
  on_demand == loaded[start..start + image.page_size()]
}

test "the law holds for a real image" (history: List<Event>) {
  pointers = [0, 8, 19, 48, 56].map(offset => Pointer { offset, target: 64 - offset })
  image = Image.build(List.filled_by(64, i => u8(i)), pointers, page_size: 16)
  nearby = history.map(event => match event {
    :touch(page) => Event.touch(page % 4)
    :drop(page) => Event.drop(page % 4)
    :drop_all => Event.drop_all
  })

  for page in 0..4 { expect on_demand_matches_load(image, 0x7001, nearby, page) }
}

// Any call that can change a pager, for any of its processes.
pub type Call =
  | add_library(Image)
  | spawn
  | exit(ProcessId)
  | map(ProcessId, LibraryId, u64)
  | unmap(ProcessId, LibraryId, u64)
  | read(ProcessId, u64, Size)
  | read_pointer(ProcessId, u64)
  | write(ProcessId, u64, List<u8>)
  | drop_page(ProcessId, u64)
  | drop_fixed_pages

// The same law for the pager that users call, whatever it held before. A process maps an image that
// can be loaded, and then anybody makes any calls. Until it ends or unmaps something, each byte
// that it reads is the one that it last wrote there, or else the one that loading gives.
pub fn pager_matches_load(
  take pager: Pager,
  image: Image,
  base: u64,
  history: [Call],
  offset: Size,
) -> Bool {
  require offset < image.size()
  claim result

  loaded = image.load(base) catch _ { return true }
  library = pager.add_library("library", image)
  process = pager.spawn("app")
  pager.map(process, library, base) catch _ { return false }
  proof same_with_more_names(
    image,
    base,
    offset,
    SpecMap.of(Map<Text, u64>()),
    pager.known_to(process),
  )
  keeps_reading(pager, process, base + u64(offset), loaded[offset], history)
}

// The same with imports, in a process that may have mapped anything before. The image is loaded
// with the addresses of the earlier mappings' exports, and of its own for any other name.
pub fn imports_match_load(
  take pager: Pager,
  process: ProcessId,
  image: Image,
  base: u64,
  addresses: Map<Text, u64>,
  history: [Call],
  offset: Size,
) -> Bool {
  require offset < image.size()
  proved require every name: Text {
    addresses.get(name)
      == (pager.known_to(process).get(name) else image.exported_at(base).get(name))
  }

  claim result

  loaded = image.load(base, addresses) catch _ { return true }
  library = pager.add_library("library", image)
  pager.map(process, library, base) catch _ { return true }
  proof same_with_more_names(image, base, offset, SpecMap.of(addresses), pager.known_to(process))
  keeps_reading(pager, process, base + u64(offset), loaded[offset], history)
}

// Once a process can read a byte, only its own writes and unmaps change it. Later mappings don't,
// and nor do drops or other processes. Pager.unmap's claims say what its own unmaps do.
fn keeps_reading(
  take pager: Pager,
  process: ProcessId,
  watched: u64,
  first: u8,
  history: [Call],
) -> Bool {
  proved require pager.is_running(process) and pager.byte_at(process, watched) == Int(first)
  claim result

  var expected = first
  for call in history {
    invariant pager.is_running(process) and pager.byte_at(process, watched) == Int(expected)

    match call {
      :add_library(other) => _ = pager.add_library("other", other)
      :spawn => _ = pager.spawn("other")
      :exit(caller) => if caller != process { _ = pager.exit(caller) }
      :map(caller, other, address) => pager.map(caller, other, address) catch _ {}
      :unmap(caller, other, base) => if caller != process {
        pager.unmap(caller, other, base) catch _ {}
      }
      :read(caller, address, size) => _ = pager.read(caller, address, size) catch _ { continue }
      :read_pointer(caller, address) => _ = pager.read_pointer(caller, address) catch _ { continue }
      :write(caller, address, bytes) => {
        pager.write(caller, address, bytes) catch _ { continue }
        if caller == process and address <= watched and watched - address < bytes.size {
          expected = bytes[Int(watched - address)]
        }
      }
      :drop_page(caller, address) => _ = pager.drop_page(caller, address) catch _ { continue }
      :drop_fixed_pages => pager.drop_fixed_pages()
    }
  }

  seen = pager.read(process, watched, 1) catch _ { return false }
  seen == [expected]
}
