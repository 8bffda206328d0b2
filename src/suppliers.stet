// Which library supplies each name to each process. A library's exports are listed once, as it's
// added, so mapping it only has to note its base. A name is looked up when a page needs it.

must only panic explicitly

part proofs/suppliers

import ./image { Addresses, Image }
import ./process { Mapping, ProcessId, Site, without }

// A lookup tries this many of a name's exporters one by one.
const few = 4

// Libraries go by their positions in the pager.
//
// A name from a template, or from a plug-in that's often rebuilt, can have thousands of exporters.
// Those after the first few are latecomers, and join the family of the name's first exporter. Such
// names come in batches, so a library is usually in few families, and a process can list its
// members of each as it maps them. The earliest of those is then likely to be the supplier.
pub type Suppliers {
  pub readonly images: List<Frozen<Image>> = [],
  exporters: Map<Text, List<Exporter>> = Map(),
  late: List<LateExports> = [],
  scopes: Map<ProcessId, Scope> = Map(),
}
  claim every name: Text {
    every one: Exporter {
      (@exporters.get(name) else []).has(one)
        == (one.library < @images.size and @images[one.library].export_offset(name) == one.offset)
    }
  }
  claim @late.size == @images.size and are_indexed(@exporters, @late)
  claim every process: ProcessId {
    if @scopes.get(process) is some(scope) { scope.is_valid(@images, @late) }
  }

data Exporter { library: Size, offset: Size }

// The names to which one library is a latecomer. Each goes by its position among the `exporters`.
data LateExports { offsets: Map<Size, Size> = Map(), families: Set<Size> = Set() }

pub data Supplier { library: Size, address: u64 }

// A process's first mapping of each library that has exports, in the order that they were made.
// `members` has the positions there of each family's libraries.
type Scope {
  mapped: Map<Size, FirstMapping> = Map(),
  members: Map<Size, List<Size>> = Map(),
  known: ProofOnly<Addresses> = proof_only(Addresses()),
}
  // The earliest that exports a name supplies it.
  claim every name: Text {
    @known.get(name)
      == if @mapped.entry_list().first_where(entry => entry.value.exported.has(name))
          is some(entry) {
            entry.value.exported.get(name)
          } else {
            none
          }
  }
  claim every family: Size { are_rising(@members.get(family) else [], @mapped.size) }

type FirstMapping { base: u64, exported: ProofOnly<Addresses> }

// The names that a process would have without one of its mappings. `changed` has those that would
// move or go missing, with the addresses that they have now. Those are all in that mapping, so from
// `base` to `end` inclusive.
pub type Rebinding {
  scope: Scope,
  changed: Map<Text, u64>,
  base: u64,
  end: u64,
  pub readonly before: ProofOnly<Addresses>,
}
  claim every name: Text {
    @changed.has(name) == (@before.get(name) != @scope.known.get(name))
  }
  claim every name: Text {
    if @changed.get(name) is some(address) {
      @before.get(name) == address and @base <= address <= @end
    }
  }

pub fn Suppliers.new() -> Suppliers {
  claim result.images.is_empty()
    and every process: ProcessId { result.known_to(process).is_empty() }

  Suppliers {}
}

pub fn Suppliers.add_library(edit self, take image: Frozen<Image>) {
  claim identical(@images, old @images + [image])
  claim every process: ProcessId { identical(@known_to(process), (old self).known_to(process)) }

  library = @images.size
  @late.push(LateExports {})
  for done, one in image.symbols.exports {
    invariant @late.size == library + 1
      and every i in 0..library { identical(@late[i], (old @late)[i]) }
    invariant are_indexed(@exporters, @late)
    invariant every name: Text {
      every other: Exporter {
        (@exporters.get(name) else []).has(other)
          == (((old @exporters).get(name) else []).has(other)
            or (other.library == library and any i in 0..done {
              image.symbols.exports[i].name == name
                and image.symbols.exports[i].offset == other.offset
            }))
      }
    }

    number = @exporters.position_or_insert(one.name, [])
    edit listed = @exporters.value_at(number)
    if listed.size >= few {
      @late[library].offsets[number] = one.offset
      @late[library].families.add(listed[0].library)
    }

    listed.push(Exporter { library, offset: one.offset })
  }

  @images.push(image)
}

// Lets a library supply whichever of its names the process has no supplier for yet.
pub fn Suppliers.add_mapping(edit self, process: ProcessId, site: Site) {
  proved require site.library < @images.size and @images[site.library].fits_at(site.base)
  claim @changes_only(process, old self)
  claim every name: Text {
    @known_to(process).get(name)
      == ((old self).known_to(process).get(name)
        else @images[site.library].exported_at(site.base).get(name))
  }

  if @images[site.library].symbols.exports.is_empty() { return }
  @scopes.get_or_insert(process, Scope {}).add(@images, @late, site)
}

fn Scope.add(edit self, images: [Frozen<Image>], late: [LateExports], site: Site) {
  proved require @is_valid(images, late)
    and site.library < images.size
    and images[site.library].fits_at(site.base)
  claim @is_valid(images, late)
  claim every name: Text {
    @known.get(name)
      == ((old @known).get(name) else images[site.library].exported_at(site.base).get(name))
  }

  if @mapped.has(site.library) { return }
  exported: ProofOnly<Addresses> = proof_only(images[site.library].exported_at(site.base))
  @known = proof_only(exported.union(@known))
  position = @mapped.size
  @mapped[site.library] = FirstMapping { base: site.base, exported }
  joined = late[site.library].families.keys()
  for done, family in joined {
    invariant every other: Size { are_rising(@members.get(other) else [], position + 1) }
    invariant every i in 0..done { (@members.get(joined[i]) else []).has(position) }
    invariant every other: Size {
      every member in (old @members).get(other) else [] {
        (@members.get(other) else []).has(member)
      }
    }

    @members.get_or_insert(family, []).push(position)
  }
}

// Works out a process's names without one of its mappings, and changes nothing yet.
pub fn Suppliers.plan_removal(
  self,
  process: ProcessId,
  mappings: [Mapping],
  leaving: Size,
) -> Rebinding {
  require leaving < mappings.size
  proved require @follows(process, mappings) and every mapping in mappings {
    @images.get(mapping.library) is some(image)
      and image.fits_at(mapping.base)
      and mapping.end == mapping.base + (image.page_count << image.page_bits)
  }

  claim result.is_for(self, process)
  claim every name: Text {
    result.after().get(name) == earliest_export(@images, without(mappings, leaving), name)
  }

  var scope = Scope {}
  spec var staying = mappings[..0]
  for position, mapping in mappings {
    invariant identical(
      staying,
      if position <= leaving {
        mappings[..position]
      } else {
        without(mappings[..position], leaving)
      },
    )
    invariant every name: Text {
      scope.known.get(name) == earliest_export(@images, staying, name)
    }

    if position == leaving { continue }
    proof one_more_mapping(@images, staying, mapping)
    spec staying = staying + [mapping]
    if not @images[mapping.library].symbols.exports.is_empty() {
      scope.add(@images, @late, mapping.site())
    }
  }

  prove identical(staying, without(mappings, leaving))
  proof one_less_mapping(@images, mappings, leaving)

  gone = mappings[leaving]
  var changed = Map<Text, u64>()
  exports = @images[gone.library].symbols.exports
  for done, one in exports {
    invariant every name: Text {
      changed.has(name)
        == (@known_to(process).get(name) != scope.known.get(name)
          and any i in 0..done { exports[i].name == name })
    }

    if @address_of(process, one.name) is some(address)
        and @find_in(scope, one.name)?.address != address {
      changed[one.name] = address
    }
  }

  Rebinding {
    scope,
    changed,
    base: gone.base,
    end: gone.end,
    before: proof_only(@known_to(process)),
  }
}

pub fn Suppliers.rebind(edit self, process: ProcessId, take rebinding: Rebinding) {
  proved require rebinding.is_for(self, process)
  claim @changes_only(process, old self) and identical(@known_to(process), (old rebinding).after())

  @scopes[process] = take rebinding.scope
}

pub fn Rebinding.changes_nothing(self) -> Bool {
  claim if result {
    every name: Text { not @changes(name) }
  }

  @changed.is_empty()
}

// A quick test, which rules out most pages without reading their chains.
pub fn Rebinding.may_change(self, addresses: [u64]) -> Bool {
  claim result or every name: Text {
    every address in addresses {
      if @before.get(name) == address { not @changes(name) }
    }
  }

  addresses.any(address => @base <= address <= @end)
}

// Whether any of a sound page's imports would move or go missing.
pub fn Rebinding.has_changed_import(self, image: Image, page: Size) -> Bool {
  require page < image.page_count
  claim result == @changes_page(image, page)

  numbers = image.imports_in(page) catch _ { return false }
  numbers.any(number => @changed.has(image.symbols.imports[number]))
}

// Returns the first import in a private copy of a page that holds its supplier's address, and would
// be left behind by its name. Any other value there is the process's own.
pub fn Rebinding.stranded_import(self, image: Image, page: Size, bytes: [u8]) -> Text? {
  require page < image.page_count, bytes.size == 1 << image.page_bits
  claim (result is not none) == @strands(image, page, bytes)

  numbers = image.imports_in(page) catch _ { return none }
  if numbers.is_empty() { return none }
  for nth, slot in image.import_offsets_in(page) {
    invariant every done in 0..nth { not @strands_import(image, page, done, bytes) }

    pointer = bytes.load_le64(slot)
    name = image.symbols.imports[numbers[nth]]
    prove @strands_import(image, page, nth, bytes) == (@changed.get(name) == pointer)
    if @base <= pointer <= @end and @changed.get(name) == pointer { return name }
  }

  none
}

pub fn Suppliers.remove_process(edit self, process: ProcessId) {
  claim @changes_only(process, old self) and @known_to(process).is_empty()

  @scopes.swap_remove(process)
}

// This takes a few steps however many libraries the process has, and seldom more however many
// export the name.
pub fn Suppliers.find(self, process: ProcessId, name: Text) -> Supplier? {
  claim terminates
  claim result?.address == @known_to(process).get(name)

  @find_in(try @scopes.get(process), name)
}

inline fn Suppliers.find_in(self, scope: Scope, name: Text) -> Supplier? {
  proved require scope.is_valid(@images, @late)
  claim result?.address == scope.known.get(name)

  proof supplier_is_listed(self, scope, name)
  number = try @exporters.position(name)
  prove is_indexed(@exporters.value_at(number), number, @late)
  earliest = try scope.earliest_of(@exporters.value_at(number), number, @late)
  first = try scope.mapped.get(earliest.library)
  Supplier { library: earliest.library, address: first.base + u64(earliest.offset) }
}

// Returns the exporter of a name that has the earliest mapping, if any of them is mapped.
inline fn Scope.earliest_of(
  self,
  exporters: [Exporter],
  number: Size,
  late: [LateExports],
) -> Exporter? {
  proved require is_indexed(exporters, number, late) and @lists_members(late)
  claim if result is some(earliest) { exporters.has(earliest) }
  claim every one in exporters { result is some(earliest) and @rank(earliest) <= @rank(one) }

  best = try exporters.first_items(few).min_by(one => @rank(one))
  if exporters.size <= few { return best }
  spec family = exporters[0].library
  prove every i in few..exporters.size {
    @rank(exporters[i]) == @mapped.size or (@members.get(family) else []).has(@rank(exporters[i]))
  }

  members = @members.get(exporters[0].library) else return best
  for tried, position in members {
    invariant every i in few..exporters.size { not members[..tried].has(@rank(exporters[i])) }

    if position >= @rank(best) { break }

    // Most of this family lack the name, so it's quicker to go through those that have it.
    if tried == exporters.size { return exporters.min_by(one => @rank(one)) }
    library = @mapped.key_at(position)
    if late[library].offsets.get(number) is some(offset) { return Exporter { library, offset } }
  }

  best
}

// A library that isn't mapped comes after all that are.
inline fn Scope.rank(self, exporter: Exporter) -> Int {
  @mapped.position(exporter.library) else @mapped.size
}

pub fn Suppliers.address_of(self, process: ProcessId, name: Text) -> u64? {
  claim result == @known_to(process).get(name)

  @find(process, name)?.address
}

// Processes are twins if they have the same libraries with exports, in the same order and at the
// same bases, so that each name has the same supplier. This compares at most `limit` libraries, and
// returns false if there are more.
pub fn Suppliers.are_twins(self, one: ProcessId, other: ProcessId, limit: Int) -> Bool {
  claim if result { @has_same_names(one, other) }

  ours = @scopes.get(one) else return false
  theirs = @scopes.get(other) else return false
  if ours.mapped.size != theirs.mapped.size or ours.mapped.size > limit { return false }
  for i in 0..ours.mapped.size {
    invariant every done in 0..i { ours.site_at(done) == theirs.site_at(done) }

    if ours.site_at(i) != theirs.site_at(i) { return false }
  }

  proof twins_agree(self, ours, theirs)
  true
}

// Gives all the processes that are twins the same one of them.
pub fn Suppliers.first_twins(self) -> Map<ProcessId, ProcessId> {
  claim @has_twins(result)

  var twins = Map<ProcessId, ProcessId>(), first_with = Map<List<Site>, ProcessId>()
  for process, scope in @scopes {
    invariant @has_twins(twins)
    invariant every layout, first in first_with {
      @scopes.get(first) is some(other) and other.has_layout(layout)
    }

    layout = List.filled_by(scope.mapped.size, i => scope.site_at(i))
    twin = first_with.get_or_insert(layout, process)
    proof twins_agree(self, scope, @scopes[twin])
    twins[process] = twin
  }

  twins
}

inline fn Scope.site_at(self, position: Size) -> Site {
  require position < @mapped.size

  Site { library: @mapped.key_at(position), base: @mapped.value_at(position).base }
}

// A name has the address that its exporter with the earliest mapping gives it.
proof fn supplier_is_listed(suppliers: Suppliers, scope: Scope, name: Text) {
  spec exporters = suppliers.exporters.get(name) else []

  require scope.is_valid(suppliers.images, suppliers.late)

  claim every one in exporters {
    if scope.mapped.get(one.library) is some(first) {
      first.exported.get(name) is some(address) and address == first.base + one.offset
    }
  }

  claim every entry in scope.mapped.entry_list() {
    if entry.value.exported.has(name) {
      any one in exporters { one.library == entry.key }
    }
  } by {
    if suppliers.images[entry.key].export_offset(name) is some(offset) {
      prove exporters.has(Exporter { library: entry.key, offset: Size(offset) })
    }
  }
}

// The address that a name gets from the earliest of some mappings that exports it.
pub spec fn earliest_export(images: [Frozen<Image>], mappings: [Mapping], name: Text) -> u64? {
  opaque

  claim if mappings.is_empty() { result is none }

  first = try mappings.find_where(mapping => exported_by(images, mapping).has(name))
  exported_by(images, mappings[first]).get(name)
}

pub spec fn exported_by(images: [Frozen<Image>], mapping: Mapping) -> Addresses {
  if images.get(mapping.library) is some(image) {
    image.exported_at(mapping.base)
  } else {
    Addresses()
  }
}

// Whether a process has just the names that these mappings give it.
pub spec fn Suppliers.follows(self, process: ProcessId, mappings: [Mapping]) -> Bool {
  every name: Text {
    @known_to(process).get(name) == earliest_export(@images, mappings, name)
  }
}

pub spec fn Rebinding.after(self) -> Addresses { @scope.known }

pub spec fn Rebinding.changes(self, name: Text) -> Bool { @before.get(name) != @after().get(name) }

pub spec fn Rebinding.changes_page(self, image: Image, page: Int) -> Bool {
  image.is_sound_page(page) and any name in image.page_names(page) { @changes(name) }
}

// Whether a private copy of a sound page would be left with an address that a name no longer has.
pub spec fn Rebinding.strands(self, image: Image, page: Int, bytes: [u8]) -> Bool {
  image.is_sound_page(page)
    and any nth in 0..image.page_names(page).size { @strands_import(image, page, nth, bytes) }
}

spec fn Rebinding.strands_import(self, image: Image, page: Int, nth: Int, bytes: [u8]) -> Bool {
  image.leads_to_supplier(page, nth, bytes, @before) and @changes(image.page_names(page)[nth])
}

// Whether it starts from the names that a process has now.
pub spec fn Rebinding.is_for(self, suppliers: Suppliers, process: ProcessId) -> Bool {
  @scope.is_valid(suppliers.images, suppliers.late)
    and identical(@before, suppliers.known_to(process))
}

spec fn are_rising(positions: [Size], limit: Int) -> Bool {
  every j, later in positions {
    later < limit and every i in 0..j { positions[i] <= later }
  }
}

spec fn are_indexed(exporters: Map<Text, List<Exporter>>, late: [LateExports]) -> Bool {
  (every number, entry in exporters.entry_list() { is_indexed(entry.value, number, late) })
    and every exports in late {
      every number: Size { number < exporters.size or not exports.offsets.has(number) }
    }
}

// Whether each latecomer to a name has it among its late exports, and no library has it wrongly.
spec fn is_indexed(exporters: [Exporter], number: Int, late: [LateExports]) -> Bool {
  (every i, one in exporters {
    one.library < late.size
      and (i < few
        or (late[one.library].offsets.get(number) == one.offset
          and late[one.library].families.has(exporters[0].library)))
  })
    and every library, exports in late {
      if exports.offsets.get(number) is some(offset) {
        any one in exporters { one.library == library and one.offset == offset }
      }
    }
}

spec fn Scope.lists_members(self, late: [LateExports]) -> Bool {
  every library: Size {
    if @mapped.position(library) is some(position) {
      library < late.size and every family: Size {
        if late[library].families.has(family) { (@members.get(family) else []).has(position) }
      }
    }
  }
}

spec fn Scope.is_valid(self, images: [Frozen<Image>], late: [LateExports]) -> Bool {
  late.size == images.size and @lists_members(late) and every library: Size {
    if @mapped.get(library) is some(first) {
      library < images.size
        and images[library].fits_at(first.base)
        and identical(first.exported, images[library].exported_at(first.base))
    }
  }
}

// Whether a scope has just these libraries, in this order and at these bases.
spec fn Scope.has_layout(self, layout: [Site]) -> Bool {
  layout.size == @mapped.size and every i, entry in @mapped.entry_list() {
    layout[i] == Site { library: entry.key, base: entry.value.base }
  }
}

pub spec fn Suppliers.has_twins(self, twins: Map<ProcessId, ProcessId>) -> Bool {
  every process: ProcessId {
    if twins.get(process) is some(twin) { @has_same_names(process, twin) }
  }
}

pub spec fn Suppliers.has_same_names(self, one: ProcessId, other: ProcessId) -> Bool {
  every name: Text { @known_to(one).get(name) == @known_to(other).get(name) }
}

pub spec fn Suppliers.known_to(self, process: ProcessId) -> Addresses {
  if @scopes.get(process) is some(scope) { scope.known } else { Addresses() }
}

pub spec fn Suppliers.changes_only(self, process: ProcessId, before: Suppliers) -> Bool {
  identical(@images, before.images) and every other: ProcessId {
    other == process or identical(@known_to(other), before.known_to(other))
  }
}
