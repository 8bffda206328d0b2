// A slow and obvious pager, which looks up every byte afresh and keeps each page in a list of its
// own. The real one has to give the same answers, failures and counts of pages.

import fixups {
  BrokenChain, Export, Fault, Image, Import, MapError, MissingImport, MissingName, UnmapError,
  Usage,
}

// Libraries and processes go by their positions in these lists. The key of a fixed page is its
// library, its base, its number and the address of each of its imports.
pub type PlainPager {
  libraries: List<Library>,
  processes: List<List<Mapping>?> = [],
  fixed: Map<PageKey, List<u8>> = Map(),
}

// The lists are those that the image was built from.
pub data Library { name: Text, image: Image, exports: List<Export>, imports: List<Import> }

type PageKey = (Int, u64, Size, List<u64?>)

data Mapping { library: Int, base: u64, end: u64, written: Map<Size, List<u8>> }
data Location { mapping: Size, library: Int, page: Size, offset: Size }

pub fn PlainPager.new(take libraries: List<Library>) -> PlainPager {
  for edit library in libraries { library.imports.sort_by(one => one.offset) }
  PlainPager { libraries }
}

pub fn PlainPager.spawn(edit self) -> Int {
  @processes.push(List<Mapping>())
  @processes.size - 1
}

pub fn PlainPager.exit(edit self, process: Int) -> Bool {
  if @processes[process].take() is none { return false }
  @free_unmatched()
  true
}

fn PlainPager.free_unmatched(edit self) {
  @fixed = @fixed.filter((key, _) => {
    @processes.any(
      running => running is some(mappings)
        and mappings.any(one => @key(mappings, one, key.2) == key)
    )
  })
}

pub fn PlainPager.map(edit self, process: Int, library: Int, base: u64) fails MapError {
  edit mappings = @processes[process] else fail :no_such_process
  end = base.checked_add(u64(@libraries[library].image.size())) else fail :base_too_high

  // If any address is taken, the lowest is where the new library or another one begins.
  for address in [base] + mappings.map(other => other.base).sorted() {
    other = mappings.first_where(one => one.base <= address < one.end) else continue
    if base <= address < end { fail :overlaps(@libraries[other.library].name) }
  }

  mappings.push(Mapping { library, base, end, written: Map() })
}

pub fn PlainPager.unmap(edit self, process: Int, library: Int, base: u64) fails UnmapError {
  mappings = @processes[process] else fail :no_such_process
  var staying = copy mappings
  staying.remove(
    mappings.find_last_where(one => one.library == library and one.base == base)
      else fail :not_mapped
  )
  for mapping in staying {
    importer = @libraries[mapping.library]
    for page, bytes in mapping.written {
      for one in importer.imports_in(page) {
        address = @address(mappings, one.name) else continue
        is_held = bytes.load_le64(one.offset % importer.image.page_size()) == address
        if is_held and @address(staying, one.name) != address {
          fail :still_imported(importer.name, one.name)
        }
      }
    }
  }

  @processes[process] = staying
  @free_unmatched()
}

// Returns the library and the base of each of a process's mappings.
pub fn PlainPager.mapped(self, process: Int) -> List<(Int, u64)> {
  mappings = @processes[process] else return []
  mappings.map(one => (one.library, one.base))
}

// Returns the address of each of a process's imports, and that of its supplier if it has one.
pub fn PlainPager.import_slots(self, process: Int) -> List<(u64, u64?)> {
  mappings = @processes[process] else return []
  mappings.flat_map(mapping => {
    imports = @libraries[mapping.library].imports
    imports.map(one => (mapping.base + u64(one.offset), @address(mappings, one.name)))
  })
}

pub fn PlainPager.read(edit self, process: Int, address: u64, size: Size) -> List<u8> fails Fault {
  if @processes[process] is none { fail :no_such_process }
  List.filled_by(size, i => {
    at = @locate(process, address + u64(i))
    @page_in(process, at)
    @page(process, at)[at.offset]
  })
}

pub fn PlainPager.write(edit self, process: Int, address: u64, bytes: [u8]) fails Fault {
  _ = @read(process, address, bytes.size)
  for i, byte in bytes {
    at = @locate(process, address + u64(i))
    var page = copy @page(process, at)
    page[at.offset] = byte
    @mapping(process, at).written[at.page] = page
  }
}

pub fn PlainPager.drop_page(edit self, process: Int, address: u64) -> Bool fails Fault {
  at = @locate(process, address)
  not @mapping(process, at).written.has(at.page)
    and @fixed.swap_remove(@key_at(process, at)) is not none
}

pub fn PlainPager.drop_fixed_pages(edit self) { @fixed = Map() }

pub fn PlainPager.usage(self) -> Usage {
  var private_pages = 0
  for process in @processes {
    if process is some(mappings) {
      private_pages += mappings.sum(mapping => mapping.written.size)
    }
  }

  Usage { fixed_pages: @fixed.size, private_pages }
}

pub fn PlainPager.missing_imports(self, process: Int) -> List<MissingImport> fails Fault {
  mappings = @processes[process] else fail :no_such_process
  var missing = List<(Int, Text)>()
  for mapping in mappings {
    for one in @libraries[mapping.library].imports.sorted_by(one => copy one.name.bytes) {
      if @supplier(mappings, one.name) is none { missing.push_unique((mapping.library, one.name)) }
    }
  }

  missing.map(((library, name)) => MissingImport { library: @libraries[library].name, name })
}

// How one page is shared: the users of each copy, the end of its row in the report, and what's in
// it.
pub data Sharing { groups: List<List<Size>>, wording: Text, has_pointers: Bool, has_imports: Bool }

// Each user is a process and its base, and the groups have their positions in that list.
pub fn PlainPager.sharing(self, library: Int, page: Size, users: [(Int, u64)]) -> Sharing {
  listed = @libraries[library]
  has_pointers = listed.image.has_pointers(page)
  names = if listed.broken_chain(page) is none { listed.names_in(page) } else { [] }
  spaces = users.map(((process, _)) => @processes[process] else panic("the process is running"))
  positions = List.filled_by(users.size, i => Size(i))
  writers = positions.filter(i => {
    spaces[i].any(
      one => one.library == library and one.base == users[i].1 and one.written.has(page)
    )
  })

  sharers = positions.filter(i => not writers.has(i))
  var groups = List<List<Size>>(), at_odds = List<Int>()
  for i in sharers {
    var group = List<Size>()
    for j in sharers {
      if has_pointers and users[i].1 != users[j].1 { continue }
      differing = names.filter(name => @address(spaces[i], name) != @address(spaces[j], name))
      if differing.is_empty() { group.push(j) }
      for name in differing {
        if @supplier(spaces[i], name) is some((supplier, _)) { at_odds.push_unique(supplier) }
      }
    }

    groups.push_unique(group)
  }

  var wording = if has_pointers {
    "shareable at the same address"
  } else {
    "shareable at any address"
  }

  if names.size > 0 { wording.add(" with the same imports") }
  if at_odds.size > 0 {
    wording.add(", split by {at_odds.sorted().map(i => @libraries[i].name).join(", ")}")
  }

  if writers.size > 0 {
    private = "private to {writers.map(_ => "app").join(", ")}"
    wording = if sharers.is_empty() { private } else { "{private}, and otherwise {wording}" }
  }

  Sharing {
    groups: groups + writers.map(i => [i]),
    wording,
    has_pointers,
    has_imports: names.size > 0,
  }
}

fn PlainPager.address(self, mappings: [Mapping], name: Str) -> u64? {
  @supplier(mappings, name).map(found => found.1)
}

// Returns the library that supplies a name, and the address that it gives.
fn PlainPager.supplier(self, mappings: [Mapping], name: Str) -> (Int, u64)? {
  for mapping in mappings {
    for one in @libraries[mapping.library].exports {
      if one.name == name { return (mapping.library, mapping.base + u64(one.offset)) }
    }
  }

  none
}

fn Library.imports_in(self, page: Size) -> List<Import> {
  @imports.filter(one => one.offset / @image.page_size() == page)
}

fn Library.names_in(self, page: Size) -> List<Text> { @imports_in(page).map(one => one.name) }

fn Library.broken_chain(self, page: Size) -> BrokenChain? {
  addresses = Map.of(@imports, one => (copy one.name, u64(0)))
  _ = @image.fixed_page(page, 0, addresses) catch e {
    BrokenChain(broken) = e else panic("every name has an address")
    return broken
  }

  none
}

fn PlainPager.key(self, mappings: [Mapping], mapping: Mapping, page: Size) -> PageKey {
  names = @libraries[mapping.library].names_in(page)
  (mapping.library, mapping.base, page, names.map(name => @address(mappings, name)))
}

fn PlainPager.key_at(self, process: Int, at: Location) -> PageKey {
  mappings = @processes[process] else panic("the process is running")
  @key(mappings, mappings[at.mapping], at.page)
}

fn PlainPager.locate(self, process: Int, address: u64) -> Location fails Fault {
  mappings = @processes[process] else fail :no_such_process
  position = mappings.find_where(one => one.base <= address < one.end) else fail :unmapped(address)
  mapping = mappings[position]
  page_size = @libraries[mapping.library].image.page_size()
  page = Int(address - mapping.base) / page_size
  offset = Int(address - mapping.base) % page_size
  Location { mapping: position, library: mapping.library, page, offset }
}

fn PlainPager.mapping(self, process: Int, at: Location) -> edit Mapping {
  (@processes[process] else panic("the process is running"))[at.mapping]
}

fn PlainPager.page_in(edit self, process: Int, at: Location) fails Fault {
  key = @key_at(process, at)
  if @mapping(process, at).written.has(at.page) or @fixed.has(key) { return }
  library = @libraries[at.library]
  if library.broken_chain(at.page) is some(broken) { fail :broken_chain(library.name, broken) }
  var addresses = Map<Text, u64>()
  for i, name in library.names_in(at.page) {
    addresses[name] =
      key.3[i] else fail :missing_name(library.name, MissingName { page: at.page, name })
  }

  if library.image.has_pointers(at.page) {
    @fixed[key] = library.image.fixed_page(at.page, key.1, addresses) catch _ {
      panic("the page was checked")
    }
  }
}

fn PlainPager.page(self, process: Int, at: Location) -> [u8] {
  if @mapping(process, at).written.get(at.page) is some(bytes) { return bytes }
  if @fixed.get(@key_at(process, at)) is some(bytes) { return bytes }
  @libraries[at.library].image.stored_page(at.page)
}
