// A library as it's stored, with its pointers still in chains (chain.stet).
//
//   the pages  page_count * page_size bytes
//   the index  2 bytes for each page: the offset of its first slot, or 0xffff if it has none
//   the names  what it imports and exports, if anything (symbols.stet)
//   8 bytes    page_count
//   1 byte     the base-2 logarithm of page_size, from 3 to 16
//   4 bytes    "FIX2" if it has names, and otherwise "FIX1"
//
// Numbers are little-endian. The pages come first so that each is aligned in a file. There's no
// checksum, so a flipped bit can give a wrong pointer. A slot that's fixed leads into the image
// or to an import, but one that damage has cut from its chain is left as it's stored, and can lead
// anywhere.

must not panic

part proofs/image

import ./chain { Flaw, Targets }
import ./importing { Import }
import ./escaping { printable }
import ./symbols { Export, Symbols, are_good_exports }
import ./threaded { can_thread, relocated_byte, targets_at_most }

const magic = "FIX1"
const magic_with_names = "FIX2"
const trailer_size = 13
const huge_page_size = 2 << 20
internal const no_pointers: u16 = 0xffff

// A page has to hold a slot, and any offset in it has to fit in 16 bits.
pub type PageBits = Int where 3 <= it <= 16

pub type Image {
  pub readonly bytes: List<u8>,
  internal readonly page_bits: PageBits,
  pub readonly page_count: Size,
  internal readonly symbols: Symbols,
} where bytes.size >= (page_count << page_bits) + 2 * page_count + trailer_size
  claim has_trailer(@bytes, @page_bits, @page_count)
  claim @symbols.is_good(@page_count << @page_bits)
  claim has_symbols(@bytes, @page_bits, @page_count, @symbols)

// The eight bytes at `offset` point to `target`. Both count from the start of the image.
pub data Pointer { offset: Int, target: Int }

pub type BuildError =
  | bad_page_size(Int)
  | slot_outside_image(Pointer)
  | target_outside_image(Pointer)
  | target_too_far(Pointer)
  | straddles_pages(Pointer)
  | overlaps(Pointer)
  | import_outside_image(Import)
  | import_straddles_pages(Import)
  | import_overlaps(Import)
  | export_outside_image(Export)
  | exported_twice(Text)

BuildError is Shown {
  fn text(self) -> Text {
    match self {
      :bad_page_size(size) => "a page size of {size} isn't a power of two from 8 to 65,536"
      :slot_outside_image(pointer) => "the pointer at {pointer.offset} isn't inside the image"
      :target_outside_image(pointer) => "the pointer at {pointer.offset} leads outside the image"
      :target_too_far(pointer) => "the target of the pointer at {pointer.offset} needs over 48 bits"
      :straddles_pages(pointer) => "the pointer at {pointer.offset} is split between two pages"
      :overlaps(pointer) => "the pointer at {pointer.offset} overlaps another"
      :import_outside_image(one) => "the import at {one.offset} isn't inside the image"
      :import_straddles_pages(one) => "the import at {one.offset} is split between two pages"
      :import_overlaps(one) => "the import at {one.offset} overlaps a pointer or another import"
      :export_outside_image(one) => "the export {printable(one.name)} leads outside the image"
      :exported_twice(name) => "{printable(name)} is exported twice"
    }
  }
}

pub type OpenError = not_an_image | bad_page_size | wrong_size | bad_names

OpenError is Shown {
  fn text(self) -> Text {
    match self {
      :not_an_image => "this isn't an image, or its end is missing"
      :bad_page_size => "the image has an impossible page size"
      :wrong_size => "the image's size doesn't match its count of pages"
      :bad_names => "the image's names or exports are malformed"
    }
  }
}

// The offset is that of the slot at fault, from the start of the page.
pub data BrokenChain { page: Size, offset: Size, flaw: Flaw }

BrokenChain is Shown {
  fn text(self) -> Text {
    problem = match @flaw {
      :leaves_page => "leaves its page"
      :overlaps => "has slots that overlap"
      :target_outside_image => "points outside the image"
    }

    "the chain of page {@page} {problem}, at offset {@offset}"
  }
}

// Of the page's imports that have no address, this is the one at the lowest offset.
pub data MissingName { page: Size, name: Text }

MissingName is Shown {
  fn text(self) -> Text { "page {@page} imports {printable(@name)}, which is missing" }
}

// The address of the image's end wouldn't fit in 64 bits.
pub data BaseTooHigh { base: u64 }

BaseTooHigh is Shown {
  fn text(self) -> Text { "the image doesn't fit in memory at 0x{@base.hex(1)}" }
}

// Threads the pointers and imports, which may be in any order, through the contents. Whatever was
// in their slots is overwritten, and the last page is padded with zeros. A target or an export may
// be the end of the contents.
pub fn Image.build(
  take contents: List<u8>,
  pointers: [Pointer],
  page_size: Int = 4096,
  exports: [Export] = [],
  imports: [Import] = [],
) -> Image fails BuildError {
  spec is_good = any bits in 3..=16 {
    page_size == 1 << bits
      and importing.are_good_slots(pointers, imports, PageBits(bits), old contents.size)
      and are_good_exports(exports, old contents.size)
  }

  // The names' numbers come after the image's end, and have to fit in a slot too.
  spec has_room = imports.is_empty() or old contents.size + page_size + imports.size < 1 << 48
  claim terminates
  claim if succeeds { is_good }
  claim if is_good and has_room { succeeds }

  claim if succeeds {
    page_size == 1 << result.page_bits and result.page_count == contents.size.ceil_div(page_size)
  }

  claim if succeeds {
    result.is_sound() and result.relocates(contents, pointers, imports)
  }

  claim if succeeds { result.has_exports(exports) }

  spec original = contents
  page_bits = bits_of_page_size(page_size) else fail :bad_page_size(page_size)
  page_count = contents.size.ceil_div(page_size)
  symbols.check_exports(exports, contents.size) catch bad {
    match bad {
      :outside_image(one) => fail :export_outside_image(one)
      :repeated(name) => fail :exported_twice(name)
    }
  }

  (names, stand_ins) = importing.number_names(imports, page_count << page_bits)
  named = Symbols { imports: names, exports }
  table = named.encode()
  make_room(edit contents, (page_count << page_bits) + 2 * page_count + table.size + trailer_size)
  proof importing.good_slots_thread(
    pointers,
    imports,
    stand_ins,
    named.imports,
    page_bits,
    contents.size,
    page_count << page_bits,
  )
  index = importing.thread(pointers, imports, stand_ins, page_bits, page_count, edit contents)
  spec chained = contents
  image = assemble(contents, index, page_bits, named, table)
  proof loads_as_listed(image, original, pointers, imports, stand_ins, chained, index)
  image
}

// Pads the pages, and adds all that follows them.
fn assemble(
  take bytes: List<u8>,
  index: [u16],
  page_bits: PageBits,
  take named: Symbols,
  table: [u8],
) -> Image {
  spec size = index.size << page_bits
  proved require bytes.size <= size and size < 1 << 50
  proved require named.is_good(size) and named.is_stored_as(table)
  claim result.page_bits == page_bits
    and result.page_count == index.size
    and result.symbols == named
  claim every at in 0..size { result.bytes[at] == (bytes.get(at) else 0) }
  claim every page, first in index { result.index_entry(page) == first }

  page_count = index.size
  bytes.grow_to(page_count << page_bits, 0)
  bytes.put_le16s(index, first => first)
  bytes.extend(table)
  bytes.put_le64(u64(page_count))
  bytes.push(u8(page_bits))
  bytes.extend(if table.is_empty() { magic } else { magic_with_names })
  Image { bytes, page_bits, page_count, symbols: named }
}

// Lets a list grow to exactly `size` bytes, where by itself it would double its memory. A large one
// is copied, since growing it in place can split the system's huge pages, and slow every later
// read.
fn make_room(edit bytes: List<u8>, size: Int) {
  require size >= bytes.size
  claim bytes == old bytes

  if bytes.size < huge_page_size { return bytes.reserve_exact(size - bytes.size) }
  var roomy = List<u8>()
  roomy.reserve_exact(size)
  roomy.extend(bytes)
  bytes = roomy
}

fn bits_of_page_size(size: Int) -> PageBits? {
  claim every bits in 3..=16 { (result == bits) == (size == 1 << bits) }

  if size > 0 and size.is_power_of_two() { PageBits.of(size.trailing_zeros()) } else { none }
}

// Reads back an image's `bytes`. This looks at no page, so it doesn't notice a broken chain.
pub fn Image.open(take bytes: List<u8>) -> Image fails OpenError {
  claim if succeeds { result.bytes == bytes }
  claim every image: Image {
    if image.bytes == bytes { succeeds and result == image }
  }

  trailer = bytes.size - trailer_size
  has_names = bytes.ends_with(magic_with_names)
  if trailer < 0 or not (has_names or bytes.ends_with(magic)) { fail :not_an_image }
  page_bits = PageBits.of(bytes[trailer + 8]) else fail :bad_page_size
  page_count = Size.of(bytes.load_le64(trailer)) else fail :wrong_size
  if page_count > trailer >> page_bits { fail :wrong_size }
  size = page_count << page_bits
  index_end = size + 2 * page_count
  if index_end > trailer or has_names != (index_end < trailer) { fail :wrong_size }
  named = symbols.decode(bytes[index_end..trailer], size) else fail :bad_names
  Image { bytes, page_bits, page_count, symbols: named }
}

pub fn Image.page_size(self) -> Size {
  claim result == 1 << @bytes[@bytes.size - 5]

  1 << @page_bits
}

// Returns how many bytes the image takes up once it's loaded.
pub fn Image.size(self) -> Size {
  claim result == @page_count * (1 << @page_bits)

  @page_count << @page_bits
}

pub fn Image.index_size(self) -> Size { 2 * @page_count }

pub fn Image.has_pointers(self, page: Size) -> Bool {
  require page < @page_count
  claim result == @has_chain(page)

  @first_slot(page) != no_pointers
}

pub fn Image.fits_at(self, base: u64) -> Bool {
  claim result == (base + (@page_count << @page_bits) < 1 << 64)

  base <= u64.max_value() - u64(@size())
}

// Returns the whole image as it is in memory at `base`, fixed at load time. `addresses` needs
// each name that it imports.
pub fn Image.load(self, base: u64, addresses: Map<Text, u64> = Map()) -> List<u8>
    fails BaseTooHigh | BrokenChain | MissingName {
  spec known = SpecMap.of(addresses)
  claim terminates
  claim succeeds == (@fits_at(base) and @is_sound() and @is_supplied(known))
  claim if succeeds {
    result.size == @page_count << @page_bits
      and every page in 0..@page_count { @holds_page(result, base, known, page) }
  }

  claim if succeeds {
    every offset, byte in result { @loaded_byte(base, known, offset) == Int(byte) }
  }

  if not @fits_at(base) { fail BaseTooHigh { base } }
  var memory = List<u8>()
  memory.reserve(@size())
  for page in 0..@page_count {
    invariant memory.size == page << @page_bits
    invariant every done in 0..page { @holds_page(memory, base, known, done) }

    @append_fixed(page, base, addresses, edit memory)
  }

  memory
}

// Checks every chain, so that no page of this image can be refused later, at any base, except
// for a missing name.
pub fn Image.verify(self) fails BrokenChain {
  claim terminates
  claim succeeds == @is_sound()

  var scratch = List.filled(@page_size(), u8(0))
  for page in 0..@page_count {
    if @has_imports() {
      _ = @imports_in(page)
    } else if @has_pointers(page) {
      @fix_page(page, 0, [], edit scratch)
    }
  }
}

// Returns one page as it is in memory when the image is at `base`. `addresses` only needs the names
// that this page imports.
pub fn Image.fixed_page(self, page: Size, base: u64, addresses: Map<Text, u64> = Map()) -> List<u8>
    fails BrokenChain | MissingName {
  require page < @page_count, @fits_at(base)
  claim terminates
  claim succeeds == @can_load_page(page, SpecMap.of(addresses))
  claim if succeeds { @is_loaded_page(page, base, SpecMap.of(addresses), result) }

  var fixed = List<u8>()
  @append_fixed(page, base, addresses, edit fixed)
  fixed
}

// Returns one page as it's stored, with any pointers still in their chain.
pub fn Image.stored_page(self, page: Size) -> [u8] {
  require page < @page_count
  claim result == @page_in_file(page)

  start = page << @page_bits
  @bytes[start..start + @page_size()]
}

fn Image.first_slot(self, page: Size) -> u16 {
  require page < @page_count
  claim result == @index_entry(page)

  @bytes.load_le16(@size() + 2 * page)
}

fn Image.targets(self) -> Targets {
  claim result == @targets_in_file()

  Targets { image_size: u64(@size()), name_count: @symbols.imports.size }
}

internal fn Image.has_imports(self) -> Bool { not @symbols.imports.is_empty() }

// Returns the number of the name in each of a page's imports, from the lowest offset up. It only
// reads the page if the image has imports.
internal inline fn Image.imports_in(self, page: Size) -> List<Size> fails BrokenChain {
  require page < @page_count
  claim succeeds == (@symbols.imports.is_empty() or @is_sound_page(page))
  claim if succeeds { result == @page_imports(page) }

  if not (@has_imports() and @has_pointers(page)) { return [] }
  chain.find_imports(@stored_page(page), @first_slot(page), @targets()) catch broken {
    fail BrokenChain { page, offset: broken.offset, flaw: broken.flaw }
  }
}

// Returns where each of those imports is, from the start of the page.
internal fn Image.import_offsets_in(self, page: Size) -> List<Size> {
  require page < @page_count
  proved require @is_sound_page(page)
  claim result == @page_import_offsets(page)

  if not @has_pointers(page) { return [] }
  chain.find_import_offsets(@stored_page(page), @first_slot(page), @targets())
}

// Returns the address for each of a page's imports. For proofs, `known` is what `address_of` gives.
internal fn Image.resolve(
  self,
  page: Size,
  known: ProofOnly<Addresses>,
  address_of: pure fn(Text) -> u64?,
) -> List<u64> fails BrokenChain | MissingName {
  require page < @page_count
  proved require every name: Text { address_of(name) == known.get(name) }
  claim succeeds == (@symbols.imports.is_empty() or @can_load_page(page, known))
  claim if succeeds { @resolves_to(page, known, result) }

  var addresses = List<u64>()
  for done, number in @imports_in(page) {
    invariant addresses.size == done
      and every i, address in addresses { known.get(@page_names(page)[i]) == address }

    name = @symbols.imports[number]
    addresses.push(address_of(name) else fail MissingName { page, name })
  }

  addresses
}

fn Image.append_fixed(self, page: Size, base: u64, given: Map<Text, u64>, edit memory: List<u8>)
    fails BrokenChain | MissingName {
  require page < @page_count, @fits_at(base)
  claim succeeds == @can_load_page(page, SpecMap.of(given))
  claim memory.size == old memory.size + @page_size() and memory[..old memory.size] == old memory
  claim if succeeds {
    @is_loaded_page(page, base, SpecMap.of(given), memory[old memory.size..])
  }

  if not @has_pointers(page) { return memory.extend(@stored_page(page)) }
  start = memory.size
  memory.grow_by(@page_size(), 0)
  addresses = @resolve(page, proof_only(SpecMap.of(given)), name => given.get(name))
  @fix_page(page, base, addresses, edit memory[start..])
}

// Overwrites all of a frame with a page that has pointers, or some of it if the chain is broken.
// The addresses are those from `resolve`.
internal fn Image.fix_page(self, page: Size, base: u64, addresses: [u64], edit frame: [u8])
    fails BrokenChain {
  require page < @page_count, @has_pointers(page), @fits_at(base), frame.size == @page_size()
  proved require addresses.size == @page_imports(page).size
  claim succeeds == @is_sound_page(page)
  claim if succeeds { @is_fixed_page(page, base, addresses, frame) }

  stored = @stored_page(page)
  chain.fix(stored, @first_slot(page), base, @targets(), addresses, edit frame) catch broken {
    fail BrokenChain { page, offset: broken.offset, flaw: broken.flaw }
  }
}

// The rest says what a file means, by the format at the top. It calls none of the code above, so a
// slip there can't change both a function and the claim that judges it.

pub spec fn Image.is_sound(self) -> Bool {
  every page in 0..@page_count { @is_sound_page(page) }
}

pub spec fn Image.is_sound_page(self, page: Int) -> Bool {
  0 <= page < @page_count
    and (not @has_chain(page)
      or chain.is_sound(@page_in_file(page), @index_entry(page), @targets_in_file()))
}

// The address of each name that has one.
pub type Addresses = SpecMap<Text, u64>

// The number of the name in each of a page's imports, from the lowest offset up.
pub spec fn Image.page_imports(self, page: Int) -> [Int] {
  claim every number in result { 0 <= number < @symbols.imports.size }

  if not @has_chain(page) { return [] }
  chain.imports_of(@page_in_file(page), @index_entry(page), @targets_in_file())
}

pub spec fn Image.page_names(self, page: Int) -> [Text] {
  opaque

  claim result.size == @page_imports(page).size
  claim every i, name in result { name == @symbols.imports[@page_imports(page)[i]] }

  @page_imports(page).map(number => @symbols.imports.get(number) else "")
}

// Where each of a page's imports is, from the start of the page.
pub spec fn Image.page_import_offsets(self, page: Int) -> [Int] {
  opaque

  claim result.size == @page_imports(page).size
  claim every at in result { 0 <= at <= (1 << @page_bits) - 8 }

  if not @has_chain(page) { return [] }
  chain.import_offsets_of(@page_in_file(page), @index_entry(page), @targets_in_file())
}

// Whether one of the imports in a process's own copy of a page holds its supplier's address.
pub spec fn Image.leads_to_supplier(
  self,
  page: Int,
  nth: Int,
  bytes: [u8],
  known: Addresses,
) -> Bool {
  0 <= nth < @page_names(page).size
    and known.get(@page_names(page)[nth]) is some(address)
    and bytes.le64(@page_import_offsets(page)[nth]) == address
}

pub spec fn Image.is_supplied(self, known: Addresses) -> Bool {
  every page in 0..@page_count { @is_supplied_page(page, known) }
}

pub spec fn Image.is_supplied_page(self, page: Int, known: Addresses) -> Bool {
  every name in @page_names(page) { known.has(name) }
}

pub spec fn Image.can_load_page(self, page: Int, known: Addresses) -> Bool {
  @is_sound_page(page) and @is_supplied_page(page, known)
}

// Whether each of a page's imports has an address, and these are they.
pub spec fn Image.resolves_to(self, page: Int, known: Addresses, addresses: [u64]) -> Bool {
  claim result == (@is_supplied_page(page, known) and addresses == @page_addresses(page, known))

  addresses.size == @page_names(page).size
    and every i, name in @page_names(page) { known.get(name) == addresses[i] }
}

// The address for each import of a page that's supplied.
pub spec fn Image.page_addresses(self, page: Int, known: Addresses) -> [u64] {
  opaque

  claim result.size == @page_names(page).size
  claim every i, name in @page_names(page) { result[i] == (known.get(name) else 0) }

  @page_names(page).map(name => known.get(name) else 0)
}

// What a byte of a sound page should be in memory, when the image is at `base` and the page's
// imports have these addresses.
pub spec fn Image.fixed_byte(self, page: Int, base: Int, addresses: [u64], offset: Int) -> Int {
  stored = @page_in_file(page)
  if not @has_chain(page) { return stored.get(offset) else 0 }
  chain.fixed_byte(stored, @index_entry(page), base, @targets_in_file(), addresses, offset)
}

// The same by its offset in the image, or none if its page is refused.
pub spec fn Image.loaded_byte(self, base: Int, known: Addresses, offset: Int) -> Int? {
  page = offset >> @page_bits
  if not @can_load_page(page, known) { return none }
  @fixed_byte(page, base, @page_addresses(page, known), offset - (page << @page_bits))
}

// Whether these are the bytes that a page should have in memory. Only one list of bytes can be.
pub spec fn Image.is_fixed_page(self, page: Int, base: Int, addresses: [u64], bytes: [u8]) -> Bool {
  @is_sound_page(page)
    and addresses.size == @page_imports(page).size
    and bytes.size == 1 << @page_bits
    and every i in 0..bytes.size { bytes[i] == @fixed_byte(page, base, addresses, i) }
}

// The same, with the addresses given by name.
pub spec fn Image.is_loaded_page(
  self,
  page: Int,
  base: Int,
  known: Addresses,
  bytes: [u8],
) -> Bool {
  opaque

  @is_supplied_page(page, known) and @is_fixed_page(page, base, @page_addresses(page, known), bytes)
}

// Whether a page is fixed, and in its place, in memory that starts with the image.
pub spec fn Image.holds_page(self, memory: [u8], base: Int, known: Addresses, page: Int) -> Bool {
  start = page << @page_bits
  end = start + (1 << @page_bits)
  0 <= start and end <= memory.size and @is_loaded_page(page, base, known, memory[start..end])
}

pub spec fn Image.has_exports(self, exports: [Export]) -> Bool { @symbols.exports == exports }

pub spec fn Image.export_offset(self, name: Text) -> Int? {
  opaque

  claim every one in @symbols.exports {
    if one.name == name { result == one.offset }
  }

  claim if result is some(offset) {
    0 <= offset <= @page_count << @page_bits and any one in @symbols.exports { one.name == name }
  }

  @symbols.exports.first_where(one => one.name == name)?.offset
}

// The address of each name that the image exports, when it's at `base`.
pub spec fn Image.exported_at(self, base: u64) -> Addresses {
  opaque

  claim every name: Text {
    result.get(name)
      == if @export_offset(name) is some(offset) { u64.of(base + offset) } else { none }
  }

  symbols.addresses_at(@symbols.exports, base)
}

spec fn Image.targets_in_file(self) -> Targets {
  Targets { image_size: u64(@page_count << @page_bits), name_count: @symbols.imports.size }
}

pub spec fn Image.has_chain(self, page: Int) -> Bool { @index_entry(page) != 0xffff }

spec fn Image.page_in_file(self, page: Int) -> [u8] {
  if not 0 <= page < @page_count { return [] }
  start = page << @page_bits
  @bytes[start..start + (1 << @page_bits)]
}

spec fn Image.index_entry(self, page: Int) -> Int {
  if not 0 <= page < @page_count { return 0xffff }
  at = (@page_count << @page_bits) + 2 * page
  @bytes[at] + 256 * @bytes[at + 1]
}

spec fn has_trailer(bytes: [u8], page_bits: PageBits, page_count: Int) -> Bool {
  at = bytes.size - 13
  at >= 0
    and bytes.load_le64(at) == page_count
    and bytes[at + 8] == page_bits
    and bytes[at + 9..]
      == if names_in_file(bytes, page_bits, page_count).is_empty() { "FIX1" } else { "FIX2" }
}

// Whether these are the names that a file was written with, or that were read from it.
spec fn has_symbols(bytes: [u8], page_bits: PageBits, page_count: Int, named: Symbols) -> Bool {
  opaque

  size = Size.of(page_count << page_bits) else return false
  table = names_in_file(bytes, page_bits, page_count)
  named.is_stored_as(table) or symbols.decode(table, size) == named
}

spec fn names_in_file(bytes: [u8], page_bits: PageBits, page_count: Int) -> [u8] {
  start = (page_count << page_bits) + 2 * page_count
  if 0 <= start <= bytes.size - 13 { bytes[start..bytes.size - 13] } else { [] }
}

// Whether the image needs an address for just these imports, and loading it, at any base, gives
// what a loader with lists of pointers and imports would.
pub spec fn Image.relocates(self, contents: [u8], pointers: [Pointer], imports: [Import]) -> Bool {
  every given: Map<Text, u64> {
    @relocates_with(contents, pointers, imports, SpecMap.of(given))
  }
}

pub spec fn Image.relocates_with(
  self,
  contents: [u8],
  pointers: [Pointer],
  imports: [Import],
  known: Addresses,
) -> Bool {
  if not (every one in imports { known.has(one.name) }) { return not @is_supplied(known) }
  @is_supplied(known) and every base: u64 {
    every at in 0..@page_count << @page_bits {
      @loaded_byte(base, known, at)
        == importing.linked_byte(contents, pointers, imports, base, known, at)
    }
  }
}
