// Libraries, and the processes that have them in their address spaces.

import ./cache
import ./frames { Frame }
import ./image { BrokenChain, Image }
import ./libraries { Libraries, LibraryId }
import ./process { Mapping, MappingId, ProcessId }
import ./processes { PageId, Processes }
import ./report { Report, User }

// A caller that reads this many pointers from one page will probably do so from the next, and then
// it's quicker to fetch that page all at once. Of a larger page, only this many bytes are fetched.
const many_reads = 8
const prefetch_size = 4096

pub type Pager {
  libraries: Libraries = Libraries.new(),
  processes: Processes = Processes.new(),

  // Like a processor's TLB, this saves most reads from looking up their page. Whatever frees a
  // frame, or hides one with a private copy, has to clear it.
  last_touch: Touch? = none,

  // Where the last address was found among its process's mappings. It's only a guess at the next.
  last_mapping: Size = 0,
}

// A page of a process that's in memory. It begins at `address`, and its bytes at `start` in its
// store.
type Page { address: u64, size: PageSize, store: Store, start: Size }

type PageSize = Int where 8 <= it <= 1 << 16

// `reads` counts the pointers that have been read from the page since it was looked up.
type Touch { process: ProcessId, page: Page, reads: Int = 0 }

// `image` has the library's position.
type Store = image(Size) | fixed | private

// `overlaps` has the name of the library that's in the way.
pub type MapError = no_such_process | base_too_high | overlaps(Text)

MapError is Shown {
  fn text(self) -> Text {
    match self {
      :no_such_process => "there's no such process"
      :base_too_high => "the library doesn't fit in memory at that address"
      :overlaps(library) => "{library} is already at some of those addresses"
    }
  }
}

// `broken_chain` has the library's name.
pub type Fault = no_such_process | unmapped(u64) | broken_chain(Text, BrokenChain)

Fault is Shown {
  fn text(self) -> Text {
    match self {
      :no_such_process => "there's no such process"
      :unmapped(address) => "nothing is mapped at 0x{address.hex(1)}"
      :broken_chain(library, broken) => "in {library}, {broken}"
    }
  }
}

// Counts the pages that take up memory beyond the images themselves. A fixed page counts once,
// however many processes share it.
pub data Usage { fixed_pages: Int, private_pages: Int }

pub fn Pager.new() -> Pager { Pager {} }

// The name is only for reports and messages. Libraries that were added separately share nothing.
pub fn Pager.add_library(edit self, name: Str, take image: Image) -> LibraryId {
  @libraries.add(name, image)
}

// Starts a process with nothing mapped.
pub fn Pager.spawn(edit self, name: Str) -> ProcessId { @processes.add(name) }

// Ends a process, and frees its private pages and any that nobody else shares. Its id is never used
// again. Returns false if it had already ended.
pub fn Pager.exit(edit self, process: ProcessId) -> Bool {
  ended = @processes.remove(process) else return false
  @last_touch = none
  for position, mapping in ended.mappings {
    @libraries.leave(mapping.library, mapping.base, proof_only(MappingId { process, position }))
  }

  true
}

// Puts a library in a process at any address, without touching any of its pages.
pub fn Pager.map(edit self, process: ProcessId, library: LibraryId, base: u64) fails MapError {
  owner = @processes.all.get(process) else fail :no_such_process
  position = @libraries.all.position_of(library)
  image = @libraries.at(position).image
  if not image.fits_at(base) { fail :base_too_high }
  (end, page_bits) = (base + u64(image.size()), image.page_bits)
  if owner.find_overlap(base, end) is some(other) {
    fail :overlaps(@libraries.at(owner.mappings[other].library).name)
  }

  user: ProofOnly<MappingId> = proof_only(MappingId { process, position: owner.mappings.size })
  placement = @libraries.join(position, base, user)
  @processes.add_mapping(process, Mapping { base, end, library: position, placement, page_bits })
}

// Reads a process's memory, and fixes whichever of those pages aren't in memory yet.
pub fn Pager.read(edit self, process: ProcessId, address: u64, size: Size) -> List<u8> fails Fault {
  if not @processes.all.has(process) { fail :no_such_process }
  var bytes = List<u8>()
  while bytes.size < size {
    next = address + u64(bytes.size)
    page = @touch(process, next)
    bytes.extend(@bytes_from(page, next).first_items(size - bytes.size))
  }

  bytes
}

// Reads the eight bytes at an address as a pointer.
pub inline fn Pager.read_pointer(edit self, process: ProcessId, address: u64) -> u64 fails Fault {
  if edit @last_touch is some(last) and last.process == process {
    // An address below the page wraps to an offset beyond it.
    offset = address -% last.page.address
    if offset <= u64(last.page.size - 8) {
      last.reads += 1
      at = last.page.start + Int(offset)
      return match last.page.store {
        :image(library) => @libraries.at(library).image.bytes.load_le64(at)
        :fixed => @libraries.frames.load_le64(at)
        :private => @processes.frames.load_le64(at)
      }
    }
  }

  @look_up_pointer(process, address)
}

fn Pager.look_up_pointer(edit self, process: ProcessId, address: u64) -> u64 fails Fault {
  expects_many = @last_touch is some(last) and last.reads >= many_reads
  fixed_before = @libraries.frames.used_count
  page = @touch(process, address)

  // A page that has just been fixed is in the cache already.
  if expects_many and @libraries.frames.used_count == fixed_before {
    part = (address - page.address) / prefetch_size * prefetch_size
    cache.prefetch(@bytes_from(page, page.address + part).first_items(prefetch_size))
  }

  if @bytes_from(page, address).le64(0) is some(pointer) { return pointer }
  @read(process, address, 8).load_le64(0)
}

// Writes to a process's memory. It gets a private copy of each of those pages, even one whose bytes
// don't change. If this fails, nothing is written.
pub fn Pager.write(edit self, process: ProcessId, address: u64, bytes: [u8]) fails Fault {
  if not @processes.all.has(process) { fail :no_such_process }
  var checked = 0
  while checked < bytes.size {
    next = address + u64(checked)
    page = @touch(process, next)
    checked += @bytes_from(page, next).size
  }

  var done = 0
  while done < bytes.size {
    done += @write_in_page(process, address + u64(done), bytes[done..])
  }
}

// Drops the fixed page at an address from every process that shares it, and returns whether there
// was one. It's fixed again when it's next touched. A page that was written to is never dropped.
pub fn Pager.drop_page(edit self, process: ProcessId, address: u64) -> Bool fails Fault {
  @last_touch = none
  owner = @processes.all.get(process) else fail :no_such_process
  mapping = owner.mappings[owner.find_mapping(address) else fail :unmapped(address)]
  number = mapping.page_number(address)
  not mapping.written.has(number) and @libraries.drop_page(mapping.placement, number)
}

// Drops every page that can be fixed again, as a system does when it's short of memory.
pub fn Pager.drop_fixed_pages(edit self) {
  @last_touch = none
  @libraries.drop_all()
}

pub fn Pager.usage(self) -> Usage {
  Usage { fixed_pages: @libraries.frames.used_count, private_pages: @processes.frames.used_count }
}

// Says which pages of each library can still be shared, and by whom.
pub fn Pager.report(self) -> Report {
  var users = List.filled(@libraries.all.size(), List<(User, List<Size>)>())
  for position, process in @processes.all.values {
    for mapping in process.mappings {
      user = User {
        process: @processes.all.id_at(position),
        name: process.name,
        base: mapping.base,
      }

      users[mapping.library].push((user, mapping.written.keys()))
    }
  }

  libraries = List.filled_by(users.size, i => {
    library = @libraries.at(i)
    report.describe(library.name, library.image.value, users[i].take())
  })

  Report { libraries }
}

// Finds the page at an address, and fixes it if it isn't in memory.
inline fn Pager.touch(edit self, process: ProcessId, address: u64) -> Page fails Fault {
  page = @look_up(process, address)
  @last_touch = Touch { process, page }
  page
}

inline fn Pager.look_up(edit self, process: ProcessId, address: u64) -> Page fails Fault {
  owner = @processes.all.get(process) else fail :no_such_process
  if not (owner.mappings.get(@last_mapping) is some(last) and last.base <= address < last.end) {
    @last_mapping = owner.find_mapping(address) else fail :unmapped(address)
  }

  mapping = owner.mappings[@last_mapping]
  number = mapping.page_number(address)
  if mapping.written.size > 0 and mapping.written.get(number) is some(frame) {
    return page_of(mapping, number, :private, frame)
  }

  user: ProofOnly<MappingId> = proof_only(MappingId { process, position: @last_mapping })
  found = @libraries.page_in(mapping.placement, number, user) catch broken {
    fail :broken_chain(@libraries.at(mapping.library).name, broken)
  }

  if found is some(frame) { return page_of(mapping, number, :fixed, frame) }
  page_of(mapping, number, :image(mapping.library), number << mapping.page_bits)
}

// Returns the bytes from an address to the end of its page.
inline fn Pager.bytes_from(self, page: Page, address: u64) -> [u8] {
  offset = Int(address - page.address)
  start = page.start + offset
  size = page.size - offset
  match page.store {
    :image(library) => @libraries.at(library).image.bytes[start..start + size]
    :fixed => @libraries.frames.bytes(start, size)
    :private => @processes.frames.bytes(start, size)
  }
}

// Writes as many of the bytes as fit in one page, and returns how many that is.
fn Pager.write_in_page(edit self, process: ProcessId, address: u64, bytes: [u8]) -> Size
    fails Fault {
  page = @touch(process, address)
  frame = if page.store is :private { page.start } else { @make_private(process, page) }
  offset = Int(address - page.address)
  size = min(bytes.size, page.size - offset)
  @processes.write(frame, offset, bytes[..size])
  size
}

// Gives a process its own copy of a page that it shares.
fn Pager.make_private(edit self, process: ProcessId, page: Page) -> Frame fails Fault {
  owner = @processes.all.at(process)
  position = owner.find_mapping(page.address) else fail :unmapped(page.address)
  number = owner.mappings[position].page_number(page.address)
  library = owner.mappings[position].library
  shared = if page.store is :fixed {
    @libraries.frames.bytes(page.start, page.size)
  } else {
    @libraries.at(library).image.stored_page(number)
  }

  @last_touch = none
  @processes.copy_page(PageId { mapping: MappingId { process, position }, number }, shared)
}

fn page_of(mapping: Mapping, number: Size, store: Store, start: Size) -> Page {
  Page {
    address: mapping.base + u64(number << mapping.page_bits),
    size: 1 << mapping.page_bits,
    store,
    start,
  }
}
