// Libraries, and the processes that have them in their address spaces.

must only panic explicitly

part reporting, unmapping, proofs/pager

import ./cache
import ./frames { Frame, Frames }
import ./image { Addresses, BrokenChain, Image, MissingName, more_names, only_own_names }
import ./libraries { Libraries, LibraryId }
import ./linker { Linker }
import ./memory
import ./escaping { printable }
import ./process { Mapping, MappingId, Process, ProcessId, Seat, Site, without }
import ./processes { PageId, Processes, frame_of, seat_of }
import ./report { LibraryReport, Report, Run, User, Writes }
import ./splitting
import ./suppliers { Rebinding, earliest_export, one_more_mapping, same_exports }

// A caller that reads this many pointers from one page will probably do so from the next, and then
// it's quicker to fetch that page all at once. Of a larger page, only this many bytes are fetched.
const many_reads = 8
const prefetch_size = 4096

// Each of the first three fields holds pages in memory, and they differ in who can share one.
// - `libraries` has the fixed pages without imports. Their bytes only depend on the library and its
//   base, so a table for each base finds them quickly.
// - `linker` has the fixed pages with imports, and each process's names. Those bytes also depend on
//   the names' addresses, so one page can have several copies at one base, and is slower to find.
// - `processes` has the private pages, which aren't shared.
// A page without pointers is in none of them until it's written to, since it's read from its image.
pub type Pager {
  libraries: Libraries = Libraries.new(),
  processes: Processes = Processes.new(),
  linker: Linker = Linker.new(),

  // Like a processor's TLB, this saves most reads from looking up their page. Whatever frees a
  // frame, or hides one with a private copy, has to clear it.
  last_touch: Touch? = none,

  // Where the last address was found among its process's mappings. It's only a guess at the next.
  last_mapping: Size = 0,
}
  // Each mapping is a user of the placement for its library and base, and there are no other users.
  claim every user: MappingId { @libraries.seats.get(user) == seat_of(@processes.all, user) }
  // The linker has the same libraries and mappings, and no names for a process that has ended.
  claim @linker.suppliers.images.size == @libraries.all.values.size
  claim every position, library in @libraries.all.values {
    identical(@linker.suppliers.images[position], library.image)
  }
  claim every user: MappingId { @linker.sites.get(user) == @libraries.seats.get(user)?.site }
  claim every process: ProcessId {
    @processes.all.has(process) or @linker.suppliers.known_to(process).is_empty()
  }
  // Each name's supplier is the earliest mapping that the process still has, of those that export
  // it.
  claim every process: ProcessId {
    if @processes.all.get(process) is some(owner) {
      @linker.suppliers.follows(process, owner.mappings)
    }
  }
  // The remembered page is never stale.
  claim if @last_touch is some(last) {
    is_current(@libraries, @processes, @linker, last.process, last.page)
  }

// A page of a process that's in memory. It begins at `address`, and its bytes at `start` in its
// store.
type Page { address: u64, size: PageSize, store: Store, start: Size }

type PageSize = Int where 8 <= it <= 1 << 16

// `reads` counts the pointers that have been read from the page since it was looked up.
type Touch { process: ProcessId, page: Page, reads: Int = 0 }

inline fn Touch.count_read(edit self) { @reads += 1 }

// `image` has the library's position. A fixed page that has imports is `linked`.
type Store = image(Size) | fixed | linked | private

// `overlaps` has the name of the library that's in the way.
pub type MapError = no_such_process | base_too_high | overlaps(Text)

MapError is Shown {
  fn text(self) -> Text {
    match self {
      :no_such_process => "there's no such process"
      :base_too_high => "the library doesn't fit in memory at that address"
      :overlaps(library) => "{printable(library)} is already at some of those addresses"
    }
  }
}

// `broken_chain` and `missing_name` have the library's name.
pub type Fault =
  | no_such_process
  | unmapped(u64)
  | broken_chain(Text, BrokenChain)
  | missing_name(Text, MissingName)

Fault is Shown {
  fn text(self) -> Text {
    match self {
      :no_such_process => "there's no such process"
      :unmapped(address) => "nothing is mapped at 0x{address.hex(1)}"
      :broken_chain(library, broken) => "in {printable(library)}, {broken}"
      :missing_name(library, missing) => "in {printable(library)}, {missing}"
    }
  }
}

// Counts the pages that take up memory beyond the images themselves. A fixed page counts once,
// however many processes share it.
pub data Usage { fixed_pages: Int, private_pages: Int }

// A name that a library imports, and that has no supplier.
pub data MissingImport { library: Text, name: Text }

pub fn Pager.new() -> Pager {
  claim every process: ProcessId { not result.is_running(process) }

  Pager {}
}

// The name is only for reports and messages. Libraries that were added separately share nothing.
pub fn Pager.add_library(edit self, name: Str, take image: Image) -> LibraryId {
  claim @has_library(result, image) and @keeps_libraries(old self)
  claim every process: ProcessId { @is_unchanged_for(process, old self) }
  claim @usage() == (old self).usage()

  frozen = Frozen.of(image)
  @linker.add_library(frozen)
  library = @libraries.add(name, frozen)
  proof names_still_follow(old self, @linker, @processes)
  prove every process: ProcessId { @is_unchanged_for(process, old self) } by {
    sees_same(self, old self, process)
  }

  library
}

// Starts a process with nothing mapped.
pub fn Pager.spawn(edit self, name: Str) -> ProcessId {
  claim not (old self).is_running(result) and @is_running(result)
  claim every address: u64 { @byte_at(result, address) is none }
  claim @known_to(result).is_empty()
  claim every base: u64 {
    every size: Size { @has_room(result, base, size) }
  }

  claim @changes_only(result, old self) and @usage() == (old self).usage()

  @processes.add(name)
}

// Ends a process, and frees its private pages, and each fixed page whose base and import addresses
// nobody else has. Its id is never used again. Returns false if it had already ended.
pub fn Pager.exit(edit self, process: ProcessId) -> Bool {
  claim never panics
  claim result == (old self).is_running(process) and not @is_running(process)
  claim @changes_only(process, old self)

  ended = @processes.remove(process) else return false
  @last_touch = none
  for position, mapping in ended.mappings {
    invariant @libraries.keeps_libraries(old @libraries)
    invariant every user: MappingId { @linker.sites.get(user) == @libraries.seats.get(user)?.site }

    invariant every user: MappingId {
      @libraries.seats.get(user)
        == if user.process == process
            and ended.position_of(user.serial) is some(done)
            and done < position {
              none
            } else {
              (old @libraries).seats.get(user)
            }
    }

    leaving = mapping.id(process)
    @libraries.leave(mapping.site(), proof_only(leaving))
    @linker.leave(leaving, mapping.site())
  }

  @linker.remove_process(process)
  prove every other: ProcessId { other == process or @is_unchanged_for(other, old self) } by {
    sees_same(self, old self, other)
  }

  true
}

// Puts a library in a process at any address, without touching any of its pages. It supplies each
// name that it exports and that had no supplier in the process.
pub fn Pager.map(edit self, process: ProcessId, library: LibraryId, base: u64) fails MapError {
  spec listed = (old @libraries).all.at(library).image.value
  spec size = listed.page_count << listed.page_bits
  claim never panics except [from_another_pager, Libraries.join, Process.add_mapping]
  claim if (old @libraries).all.has(library) {
    succeeds == (base + size < 1 << 64 and (old self).has_room(process, base, size))
  }

  claim if fails { identical(self, old self) }
  claim if succeeds { (old @libraries).all.has(library) and @is_running(process) }
  claim if succeeds {
    every address: u64 {
      @byte_at(process, address)
        == if base <= address < base + size {
          listed.loaded_byte(base, @known_to(process), address - base)
        } else {
          (old self).byte_given(process, @known_to(process), address)
        }
    }
  }

  claim if succeeds {
    every name: Text {
      @known_to(process).get(name)
        == ((old self).known_to(process).get(name) else listed.exported_at(base).get(name))
    }
  }

  // A later mapping never changes a byte that could be read, even an import's.
  claim every address: u64 {
    if (old self).byte_at(process, address) is some(byte) { @byte_at(process, address) == byte }
  }

  claim @changes_only(process, old self) and @usage() == (old self).usage()

  owner = @processes.all.get(process) else fail :no_such_process
  if not @libraries.all.has(library) { from_another_pager() }
  position = @libraries.all.position_of(library)
  image = @libraries.at(position).image
  if not image.fits_at(base) { fail :base_too_high }
  (end, page_bits) = (base + u64(image.size()), image.page_bits)
  if owner.find_overlap(base, end) is some(other) {
    prove @libraries.seats.get(owner.mappings[other].id(process)) == owner.mappings[other].seat()
    prove @is_mapped(process, max(base, owner.mappings[other].base))
    fail :overlaps(@libraries.at(owner.mappings[other].library).name)
  }

  serial = owner.next_serial
  user = MappingId { process, serial }
  site = Site { library: position, base }
  placement = @libraries.join(site, proof_only(user))
  @linker.join(user, site)
  @processes.add_mapping(process, Mapping {
    serial,
    base,
    end,
    library: position,
    placement,
    page_bits,
  })

  prove every id: MappingId { @libraries.seats.get(id) == seat_of(@processes.all, id) }
  proof one_more_mapping(
    @linker.suppliers.images,
    (old self).mappings_of(process),
    @processes.all.at(process).mappings.last() else never,
  )

  // Without this step, the prover only finds it by its longer search.
  prove @linker.suppliers.follows(process, @processes.all.at(process).mappings)
  proof names_only_add(old self, process, @linker.suppliers.known_to(process))
  proof if @last_touch is some(last) { stays_current(old self, @linker, last.process, last.page) }
  prove every other: ProcessId { other == process or @is_unchanged_for(other, old self) } by {
    sees_same(self, old self, other)
  }
}

fn from_another_pager() -> never { panic("the library is from another pager") }

// Lists each library and name once, in the order of the libraries' first mappings, and then of the
// names' bytes. It touches no page.
pub fn Pager.missing_imports(self, process: ProcessId) -> List<MissingImport> fails Fault {
  claim never panics
  claim succeeds == @is_running(process)

  owner = @processes.all.get(process) else fail :no_such_process
  var missing = List<MissingImport>(), seen = Set<Size>()
  for mapping in owner.mappings {
    prove @libraries.seats.get(mapping.id(process)) == mapping.seat()
    if not seen.add(mapping.library) { continue }
    library = @libraries.at(mapping.library)
    lacking =
      library.image.symbols.imports.filter(name => @linker.suppliers.find(process, name) is none)
    missing.append(lacking.sorted().map(name => MissingImport { library: library.name, name }))
  }

  missing
}

// Reads a process's memory, and fixes whichever of those pages aren't in memory yet.
pub fn Pager.read(edit self, process: ProcessId, address: u64, size: Size) -> List<u8> fails Fault {
  claim never panics except [Frames.allocate]
  claim terminates
  claim @has_same_tables(old self)
  claim succeeds == (old self).can_read(process, address, size)
  claim if succeeds {
    result.size == size and (old self).shows(process, address, result)
  }

  if not @processes.all.has(process) { fail :no_such_process }
  var bytes = List<u8>()
  while bytes.size < size {
    invariant bytes.size <= size and (old self).shows(process, address, bytes)

    // No page has the very last byte, so the next address can't overflow.
    invariant address + bytes.size <= u64.max_value()

    next = address + u64(bytes.size)
    page = @touch(process, next)
    proof shows_page(self, process, page)
    bytes.extend(@bytes_from(page, next).first_items(size - bytes.size))
  }

  bytes
}

// Reads the eight bytes at an address as a pointer.
pub inline fn Pager.read_pointer(edit self, process: ProcessId, address: u64) -> u64 fails Fault {
  claim never panics except [Frames.allocate, Touch.count_read]
  claim terminates
  claim @has_same_tables(old self)
  claim succeeds == (old self).can_read(process, address, 8)
  claim if succeeds { (old self).shows(process, address, result.le_bytes()) }

  if edit @last_touch is some(last) and last.process == process {
    // An address below the page wraps to an offset beyond it.
    offset = address -% last.page.address
    if offset <= u64(last.page.size - 8) {
      proof shows_page(old self, process, last.page)
      last.count_read()
      at = last.page.start + Int(offset)
      return match last.page.store {
        :image(library) => @libraries.at(library).image.bytes.load_le64(at)
        :fixed => @libraries.frames.load_le64(at)
        :linked => @linker.copies.frames.load_le64(at)
        :private => @processes.frames.load_le64(at)
      }
    }
  }

  @look_up_pointer(process, address)
}

fn Pager.look_up_pointer(edit self, process: ProcessId, address: u64) -> u64 fails Fault {
  claim @has_same_tables(old self)
  claim succeeds == (old self).can_read(process, address, 8)
  claim if succeeds { (old self).shows(process, address, result.le_bytes()) }

  expects_many = @last_touch is some(last) and last.reads >= many_reads
  fixed_before = @usage().fixed_pages
  page = @touch(process, address)
  proof shows_page(self, process, page)

  // A page that has just been fixed is in the cache already.
  if expects_many and @usage().fixed_pages == fixed_before {
    part = (address - page.address) / prefetch_size * prefetch_size
    cache.prefetch(@bytes_from(page, page.address + part).first_items(prefetch_size))
  }

  if @bytes_from(page, address).le64(0) is some(pointer) { return pointer }
  @read(process, address, 8).load_le64(0)
}

// Writes to a process's memory. It gets a private copy of each of those pages, even one whose bytes
// don't change. If this fails, nothing is written.
pub fn Pager.write(edit self, process: ProcessId, address: u64, bytes: [u8]) fails Fault {
  claim never panics except [Frames.allocate]
  claim terminates
  claim succeeds == (old self).can_read(process, address, bytes.size)
  claim if fails { @has_same_tables(old self) }
  claim if succeeds { @has_written(process, address, bytes, old self) }

  if not @processes.all.has(process) { fail :no_such_process }
  var checked = 0
  while checked < bytes.size {
    invariant @has_same_tables(old self) and (old self).can_read(process, address, checked)

    next = address + u64(checked)
    page = @touch(process, next)
    proof shows_page(self, process, page)
    checked += @bytes_from(page, next).size
  }

  var done = 0
  while done < bytes.size {
    invariant 0 <= done <= bytes.size and @has_written(process, address, bytes[..done], old self)

    done += @write_in_page(process, address + u64(done), bytes[done..])
  }
}

// Drops the fixed page at an address from every process that shares it, and returns whether there
// was one. It's fixed again when it's next touched. A page that was written to is never dropped,
// and nor is a copy whose imports have other addresses.
pub fn Pager.drop_page(edit self, process: ProcessId, address: u64) -> Bool fails Fault {
  claim never panics
  claim succeeds == (old self).is_mapped(process, address)
  claim @has_same_tables(old self)
  claim @usage().fixed_pages == (old self).usage().fixed_pages - Int(succeeds and result)
  claim (succeeds and result) == (old self).uses_fixed_page(process, address)
  claim not @uses_fixed_page(process, address)

  @last_touch = none
  owner = @processes.all.get(process) else fail :no_such_process
  position = owner.find_mapping(address) else fail :unmapped(address)
  mapping = owner.mappings[position]
  user = mapping.id(process)
  number = mapping.page_number(address)
  proof page_is_mapped(self, process, position, address)
  if mapping.written.has(number) { return false }
  @libraries.drop_page(mapping.placement, number, proof_only(user))
    or @linker.drop_page(user, mapping.site(), number)
}

// Drops every page that can be fixed again, as a system does when it's short of memory.
pub fn Pager.drop_fixed_pages(edit self) {
  claim never panics
  claim @has_same_tables(old self) and @usage().fixed_pages == 0

  @last_touch = none
  @libraries.drop_all()
  @linker.drop_all()
}

pub fn Pager.usage(self) -> Usage {
  Usage {
    fixed_pages: @libraries.frames.used_count + @linker.copies.frames.used_count,
    private_pages: @processes.frames.used_count,
  }
}

// Finds the page at an address, and fixes it if it isn't in memory.
inline fn Pager.touch(edit self, process: ProcessId, address: u64) -> Page fails Fault {
  claim @has_same_tables(old self)
  claim succeeds == ((old self).byte_at(process, address) is not none)
  claim if succeeds {
    result.has(address) and is_current(@libraries, @processes, @linker, process, result)
  }

  claim if succeeds {
    @last_touch is some(last) and last.process == process and last.page == result
  }

  page = @look_up(process, address)
  @last_touch = Touch { process, page }
  page
}

inline fn Pager.look_up(edit self, process: ProcessId, address: u64) -> Page fails Fault {
  claim @has_same_tables(old self)
  claim succeeds == ((old self).byte_at(process, address) is not none)
  claim if succeeds {
    result.has(address) and is_current(@libraries, @processes, @linker, process, result)
  }

  owner = @processes.all.get(process) else fail :no_such_process
  if not (owner.mappings.get(@last_mapping) is some(last) and last.base <= address < last.end) {
    @last_mapping = owner.find_mapping(address) else fail :unmapped(address)
  }

  mapping = owner.mappings[@last_mapping]
  number = mapping.page_number(address)
  user = mapping.id(process)
  proof page_is_mapped(self, process, @last_mapping, address)
  if mapping.written.size > 0 and mapping.written.get(number) is some(frame) {
    return page_of(mapping, number, :private, frame)
  }

  // A placement only has pages without imports, so the chain of one that's there needn't be read.
  if @libraries.at(mapping.library).image.has_imports()
      and not @libraries.is_fixed(mapping.placement, number) {
    linked = @linker.page_in(user, mapping.site(), number) catch refusal {
      name = @libraries.at(mapping.library).name
      match refusal {
        BrokenChain(broken) => fail :broken_chain(name, broken)
        MissingName(missing) => fail :missing_name(name, missing)
      }
    }

    if linked is some(frame) { return page_of(mapping, number, :linked, frame) }
  }

  found = @libraries.page_in(mapping.placement, number, proof_only(user)) catch broken {
    fail :broken_chain(@libraries.at(mapping.library).name, broken)
  }

  if found is some(frame) { return page_of(mapping, number, :fixed, frame) }
  page_of(mapping, number, :image(mapping.library), number << mapping.page_bits)
}

// Returns the bytes from an address to the end of its page.
inline fn Pager.bytes_from(self, page: Page, address: u64) -> [u8] {
  proved require page.has(address) and @bytes_of(page).size == page.size
  claim never panics
  claim result == @bytes_of(page)[address - page.address..]

  offset = Int(address - page.address)
  start = page.start + offset
  size = page.size - offset
  match page.store {
    :image(library) => @libraries.at(library).image.bytes[start..start + size]
    :fixed => @libraries.frames.bytes(start, size)
    :linked => @linker.copies.frames.bytes(start, size)
    :private => @processes.frames.bytes(start, size)
  }
}

// Writes as many of the bytes as fit in one page, and returns how many that is.
fn Pager.write_in_page(edit self, process: ProcessId, address: u64, bytes: [u8]) -> Size
    fails Fault {
  proved require bytes.size > 0 and @can_read(process, address, 1)
  claim succeeds and 0 < result <= bytes.size
  claim if succeeds { @has_written(process, address, bytes[..result], old self) }

  page = @touch(process, address)
  proof shows_page(self, process, page)  // It has what the process saw before the write.
  frame = if page.store is :private { page.start } else { @make_private(process, page) }
  offset = Int(address - page.address)
  size = min(bytes.size, page.size - offset)
  spec before = self
  spec private = Page { ..page, store: :private, start: frame }
  prove every other: ProcessId { @is_unchanged_for(other, old self) } and @keeps_libraries(old self)
  proof shows_page(before, process, private)
  @processes.write(frame, offset, bytes[..size])
  proof shows_page(self, process, private)
  proof changes_one_page(self, before, process, page.address, before.processes.frames.owners[frame])
  size
}

// Gives a process its own copy of a page that it shares.
fn Pager.make_private(edit self, process: ProcessId, page: Page) -> Frame {
  proved require is_current(@libraries, @processes, @linker, process, page)
    and page.store is not :private
  claim @last_touch is none and is_current(@libraries, @processes, @linker, process, Page {
    ..page,
    store: :private,
    start: result,
  })

  claim identical(@libraries, old @libraries)
  claim every other: ProcessId { @is_unchanged_for(other, old self) }

  owner = @processes.all.at(process)
  position = owner.find_mapping(page.address) else never
  proof page_is_mapped(self, process, position, page.address)
  number = owner.mappings[position].page_number(page.address)
  library = owner.mappings[position].library
  shared = match page.store {
    :fixed => @libraries.frames.bytes(page.start, page.size)
    :linked => @linker.copies.frames.bytes(page.start, page.size)
    else => @libraries.at(library).image.stored_page(number)
  }

  @last_touch = none
  spec id = PageId { mapping: owner.mappings[position].id(process), number }
  frame = @processes.copy_page(process, position, number, shared)
  proof names_still_follow(old self, @linker, @processes)
  proof shows_page(old self, process, page)
  prove @processes.frames.contents(frame) == (old self).bytes_of(page)
  prove is_current(@libraries, @processes, @linker, process, Page {
    ..page,
    store: :private,
    start: frame,
  })

  proof shows_page(self, process, Page { ..page, store: :private, start: frame })
  proof changes_one_page(self, old self, process, page.address, id)
  frame
}

fn page_of(mapping: Mapping, number: Size, store: Store, start: Size) -> Page {
  proved require number << mapping.page_bits <= min(mapping.end - mapping.base, 1 << 56)

  Page {
    address: mapping.base + u64(number << mapping.page_bits),
    size: 1 << mapping.page_bits,
    store,
    start,
  }
}

// The byte that a process should see at an address, or none if it should get a fault.
pub spec fn Pager.byte_at(self, process: ProcessId, address: Int) -> Int? {
  @byte_given(process, @known_to(process), address)
}

// The same, if its names had these addresses.
pub spec fn Pager.byte_given(self, process: ProcessId, known: Addresses, address: Int) -> Int? {
  memory.byte_at(@libraries.all.values, @processes, process, known, address)
}

// The address that each name has in a process, if it has a supplier there.
pub spec fn Pager.known_to(self, process: ProcessId) -> Addresses {
  @linker.suppliers.known_to(process)
}

// A process's mappings, from the earliest on.
spec fn Pager.mappings_of(self, process: ProcessId) -> [Mapping] {
  if @processes.all.get(process) is some(owner) { owner.mappings } else { [] }
}

pub spec fn Pager.is_running(self, process: ProcessId) -> Bool { @processes.all.has(process) }

pub spec fn Pager.can_read(self, process: ProcessId, address: Int, size: Int) -> Bool {
  @is_running(process) and every at in address..address + size { @byte_at(process, at) is not none }
}

// Whether a process should see these bytes, starting at an address.
pub spec fn Pager.shows(self, process: ProcessId, address: Int, bytes: [u8]) -> Bool {
  every at in address..address + bytes.size { @byte_at(process, at) == Int(bytes[at - address]) }
}

// Whether two pagers differ only in which fixed pages are in memory. Every process then sees the
// same in both.
pub spec fn Pager.has_same_tables(self, other: Pager) -> Bool {
  identical(@processes, other.processes)
    and identical(@libraries.all, other.libraries.all)
    and identical(@linker.suppliers, other.linker.suppliers)
}

// Whether a process sees all that it did before, has the same names, and is running if it was.
pub spec fn Pager.is_unchanged_for(self, process: ProcessId, before: Pager) -> Bool {
  @is_running(process) == before.is_running(process)
    and identical(@known_to(process), before.known_to(process))
    and every address: u64 {
      @byte_at(process, address) == before.byte_at(process, address)
    }
}

// Whether no library has changed, and no other process could tell that anything has.
pub spec fn Pager.changes_only(self, process: ProcessId, before: Pager) -> Bool {
  @keeps_libraries(before)
    and every other: ProcessId { other == process or @is_unchanged_for(other, before) }
}

// Whether a process sees these bytes at an address, and nothing else has changed for anybody.
pub spec fn Pager.has_written(
  self,
  process: ProcessId,
  address: Int,
  bytes: [u8],
  before: Pager,
) -> Bool {
  @changes_only(process, before)
    and @is_running(process)
    and identical(@known_to(process), before.known_to(process))
    and every at: u64 {
      @byte_at(process, at)
        == if address <= at < address + bytes.size {
          Int(bytes[at - address])
        } else {
          before.byte_at(process, at)
        }
    }
}

pub spec fn Pager.has_library(self, id: LibraryId, image: Image) -> Bool {
  @libraries.all.get(id) is some(library) and identical(library.image.value, image)
}

pub spec fn Pager.keeps_libraries(self, before: Pager) -> Bool {
  @libraries.keeps_libraries(before.libraries)
}

// Whether a process is running, and has nothing mapped at any of `size` addresses from `base`.
pub spec fn Pager.has_room(self, process: ProcessId, base: Int, size: Int) -> Bool {
  @is_running(process) and every at in base..base + size { not @is_mapped(process, at) }
}

// Whether an address is in one of a running process's libraries, even if its page is refused.
pub spec fn Pager.is_mapped(self, process: ProcessId, address: Int) -> Bool {
  @processes.all.get(process) is some(owner) and owner.mapping_at(address) is not none
}

// Whether a process has a shared page at an address, which is fixed and in memory now.
pub spec fn Pager.uses_fixed_page(self, process: ProcessId, address: u64) -> Bool {
  page = @processes.page_at(process, address) else return false
  seat = seat_of(@processes.all, page.mapping) else return false
  frame_of(@processes.all, page) is none
    and (@libraries.has_page(seat.placement, page.number)
      or @linker.has_page(page.mapping, page.number))
}

spec fn Page.has(self, address: Int) -> Bool { @address <= address < @address + @size }

spec fn Pager.bytes_of(self, page: Page) -> [u8] {
  match page.store {
    :image(position) => {
      library = @libraries.all.values.get(position) else return []
      library.image.bytes.slice(page.start, page.start + page.size) else []
    }
    :fixed => @libraries.frames.contents(page.start)
    :linked => @linker.copies.frames.contents(page.start)
    :private => @processes.frames.contents(page.start)
  }
}

// Whether a Page is one of a process's pages, and says where its bytes are now.
spec fn is_current(
  libraries: Libraries,
  processes: Processes,
  linker: Linker,
  process: ProcessId,
  page: Page,
) -> Bool {
  owner = processes.all.get(process) else return false
  position = owner.mapping_at(page.address) else return false
  mapping = owner.mappings[position]
  library = libraries.all.values.get(mapping.library) else return false
  number = (page.address - mapping.base) >> mapping.page_bits
  page.address == mapping.base + (number << mapping.page_bits)
    and page.size == 1 << mapping.page_bits
    and mapping.written.get(number) == (if page.store is :private { page.start } else { none })
    and match page.store {
      :image(from) => from == mapping.library
        and not library.image.has_chain(number)
        and page.start == number << mapping.page_bits
      :fixed => libraries.frames.owners.has(page.start)
        and library.image.is_fixed_page(
          number,
          mapping.base,
          [],
          libraries.frames.contents(page.start),
        )
      :linked => linker.copies.frames.owners.has(page.start)
        and library.image.is_loaded_page(
          number,
          mapping.base,
          linker.suppliers.known_to(process),
          linker.copies.frames.contents(page.start),
        )
      :private => true
    }
}
