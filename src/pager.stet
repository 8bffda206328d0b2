// Libraries, and the processes that have them in their address spaces.

import idmap { Id, IdMap }
import ./image { BrokenChain, Image }
import ./placement { Placement }
import ./report { Report, User }

pub type Pager {
  libraries: IdMap<Library>,
  processes: IdMap<Process>,
  placements: IdMap<Placement>,
}

// An id only has a meaning in the pager that returned it.
pub type LibraryId = Id<Library>
pub type ProcessId = Id<Process>

pub type Library { name: Text, image: Frozen<Image>, placements: Map<u64, Shared> }

// A placement lasts as long as some mapping uses it.
type Shared { placement: Id<Placement>, users: Size }

// The mappings are in order of address, and don't overlap.
pub type Process { name: Text, mappings: List<Mapping> }

// `written` has the process's private pages by number, and each hides the placement's.
type Mapping {
  base: u64,
  end: u64,
  library: LibraryId,
  placement: Id<Placement>,
  written: Map<Size, List<u8>>,
}

// Where an address is: in which of its process's mappings, and where in that image.
type Location { process: ProcessId, mapping: Size, page: Size, offset: Size }

// `overlaps` has the name of the library that's in the way.
pub type MapError = no_such_process | base_too_high | overlaps(Text)

MapError is Shown {
  fn text(self) -> Text {
    match self {
      :no_such_process => "there's no such process"
      :base_too_high => "the library doesn't fit in memory at that address"
      :overlaps(library) => "{library} is already at some of those addresses"
    }
  }
}

// `broken_chain` has the library's name.
pub type Fault = no_such_process | unmapped(u64) | broken_chain(Text, BrokenChain)

Fault is Shown {
  fn text(self) -> Text {
    match self {
      :no_such_process => "there's no such process"
      :unmapped(address) => "nothing is mapped at 0x{address.hex(1)}"
      :broken_chain(library, broken) => "in {library}, {broken}"
    }
  }
}

// Counts the pages that take up memory beyond the images themselves. A fixed page counts once,
// however many processes share it.
pub data Usage { fixed_pages: Int, private_pages: Int }

pub fn Pager.new() -> Pager {
  Pager { libraries: IdMap.new(), processes: IdMap.new(), placements: IdMap.new() }
}

// The name is only for reports and messages. Libraries that were added separately share nothing.
pub fn Pager.add_library(edit self, name: Str, take image: Image) -> LibraryId {
  @libraries.add(Library { name, image: Frozen.of(image), placements: Map() })
}

// Starts a process with nothing mapped.
pub fn Pager.spawn(edit self, name: Str) -> ProcessId {
  @processes.add(Process { name, mappings: [] })
}

// Ends a process, and frees its private pages and any that nobody else shares. Its id is never used
// again. Returns false if it had already ended.
pub fn Pager.exit(edit self, process: ProcessId) -> Bool {
  ended = @processes.remove(process) else return false
  for mapping in ended.mappings {
    edit by_base = @libraries.at(mapping.library).placements
    edit shared = by_base.get(mapping.base) else panic("a mapping's placement is in its library")
    shared.users -= 1
    if shared.users == 0 {
      _ = by_base.swap_remove(mapping.base)
      _ = @placements.remove(mapping.placement)
    }
  }

  true
}

// Puts a library in a process at any address, without touching any of its pages.
pub fn Pager.map(edit self, process: ProcessId, library: LibraryId, base: u64) fails MapError {
  edit mappings = (@processes.get(process) else fail :no_such_process).mappings
  edit found = @libraries.at(library)
  if not found.image.fits_at(base) { fail :base_too_high }
  end = base + u64(found.image.size())
  position = first_ending_after(mappings, base)
  if mappings.get(position) is some(next) and next.base < end {
    fail :overlaps(@libraries.at(next.library).name)
  }

  edit shared = found.placements.get_or_insert_by(base, () => {
    Shared { placement: @placements.add(Placement.new(found.image, base)), users: 0 }
  })

  shared.users += 1
  placement = shared.placement
  mappings.insert(position, Mapping { base, end, library, placement, written: Map() })
}

// Reads a process's memory, and fixes whichever of those pages aren't in memory yet.
pub fn Pager.read(edit self, process: ProcessId, address: u64, size: Size) -> List<u8> fails Fault {
  if not @processes.has(process) { fail :no_such_process }
  var bytes = List<u8>()
  while bytes.size < size {
    next = address + u64(bytes.size)
    if @in_memory(process, next) is some(rest) {
      bytes.extend(rest.first_items(size - bytes.size))
    } else {
      @page_in(process, next)
    }
  }

  bytes
}

// Reads the eight bytes at an address as a pointer.
pub fn Pager.read_pointer(edit self, process: ProcessId, address: u64) -> u64 fails Fault {
  if @in_memory(process, address)?.le64(0) is some(pointer) { return pointer }
  @read(process, address, 8).load_le64(0)
}

// Writes to a process's memory. It gets a private copy of each of those pages, even one whose bytes
// don't change. If this fails, nothing is written.
pub fn Pager.write(edit self, process: ProcessId, address: u64, bytes: [u8]) fails Fault {
  if not @processes.has(process) { fail :no_such_process }
  var checked = 0
  while checked < bytes.size {
    next = address + u64(checked)
    if @in_memory(process, next) is some(rest) {
      checked += rest.size
    } else {
      @page_in(process, next)
    }
  }

  var done = 0
  while done < bytes.size {
    done += @write_in_page(@locate(process, address + u64(done)), bytes[done..])
  }
}

// Drops the fixed page at an address from every process that shares it, and returns whether there
// was one. It's fixed again when it's next touched. A page that was written to is never dropped.
pub fn Pager.drop_page(edit self, process: ProcessId, address: u64) -> Bool fails Fault {
  at = @locate(process, address)
  mapping = @processes.at(process).mappings[at.mapping]
  not mapping.written.has(at.page) and @placements.at(mapping.placement).drop_page(at.page)
}

// Drops every page that can be fixed again, as a system does when it's short of memory.
pub fn Pager.drop_fixed_pages(edit self) {
  @placements.each((_, edit placement) => placement.drop_all())
}

pub fn Pager.usage(self) -> Usage {
  Usage {
    fixed_pages: @placements.values.sum(placement => placement.fixed_count()),
    private_pages: @processes.values.sum(process => {
      process.mappings.sum(mapping => mapping.written.size)
    }),
  }
}

// Says which pages of each library can still be shared, and by whom.
pub fn Pager.report(self) -> Report {
  var users = Map<LibraryId, List<(User, List<Size>)>>()
  for position, process in @processes.values {
    for mapping in process.mappings {
      user = User { process: @processes.id_at(position), name: process.name, base: mapping.base }
      users.get_or_insert(mapping.library, []).push((user, mapping.written.keys()))
    }
  }

  libraries = @libraries.ids().map(id => {
    library = @libraries.at(id)
    report.describe(library.name, library.image.value, users.swap_remove(id) else [])
  })

  Report { libraries }
}

// Returns the bytes from an address to the end of its page, or none if touching it would fault.
// Like a processor's own lookup, it's the only work in most reads, and leaves the reason to
// `page_in`.
inline fn Pager.in_memory(self, process: ProcessId, address: u64) -> [u8]? {
  mappings = (try @processes.get(process)).mappings
  mapping = try mappings.get(first_ending_after(mappings, address))
  if address < mapping.base { return none }
  placement = @placements.at(mapping.placement)
  (page, offset) = placement.image.page_and_offset(Int(address - mapping.base))
  if mapping.written.get(page) is some(bytes) { return bytes[offset..] }
  (try placement.get(page))[offset..]
}

// Handles a fault, so that `in_memory` will find the address.
fn Pager.page_in(edit self, process: ProcessId, address: u64) fails Fault {
  at = @locate(process, address)
  mapping = @processes.at(process).mappings[at.mapping]
  @placements.at(mapping.placement).page_in(at.page) catch broken {
    fail :broken_chain(@libraries.at(mapping.library).name, broken)
  }
}

// Writes as many of the bytes as fit in one page, and returns how many that is.
fn Pager.write_in_page(edit self, at: Location, bytes: [u8]) -> Size {
  edit mapping = @processes.at(at.process).mappings[at.mapping]
  edit page = mapping.written.get_or_insert_by(at.page, () => {
    copy (@placements.at(mapping.placement).get(at.page) else panic("the page has been touched"))
  })

  size = min(bytes.size, page.size - at.offset)
  page[at.offset..at.offset + size].copy_from(bytes[..size])
  size
}

fn Pager.locate(self, process: ProcessId, address: u64) -> Location fails Fault {
  mappings = (@processes.get(process) else fail :no_such_process).mappings
  position = first_ending_after(mappings, address)
  mapping = mappings.get(position) else fail :unmapped(address)
  if address < mapping.base { fail :unmapped(address) }
  (page, offset) =
    @placements.at(mapping.placement).image.page_and_offset(Int(address - mapping.base))
  Location { process, mapping: position, page, offset }
}

fn first_ending_after(mappings: [Mapping], address: u64) -> Size {
  mappings.partition_point(mapping => mapping.end <= address)
}
