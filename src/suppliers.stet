// Which library supplies each name to each process. A library's exports are listed once, as it's
// added, so mapping it only has to note its base. A name is looked up when a page needs it.

must only panic explicitly

part rebinding, twins, proofs/suppliers

import ./image { Addresses, Image }
import ./process { Mapping, ProcessId, Site, without }

// A lookup tries this many of a name's exporters one by one.
const few = 4

// Libraries go by their positions in the pager.
//
// A name from a template, or from a plug-in that's often rebuilt, can have thousands of exporters.
// Those after the first few are latecomers, and join the family of the name's first exporter. Such
// names come in batches, so a library is usually in few families, and a process can list its
// members of each as it maps them. The earliest of those is then likely to be the supplier.
pub type Suppliers {
  pub readonly images: List<Frozen<Image>> = [],
  exporters: Map<Text, List<Exporter>> = Map(),
  late: List<LateExports> = [],
  scopes: Map<ProcessId, Scope> = Map(),
}
  claim every name: Text {
    every one: Exporter {
      (@exporters.get(name) else []).has(one)
        == (one.library < @images.size and @images[one.library].export_offset(name) == one.offset)
    }
  }
  claim @late.size == @images.size and are_indexed(@exporters, @late)
  claim every process: ProcessId {
    if @scopes.get(process) is some(scope) { scope.is_valid(@images, @late) }
  }

data Exporter { library: Size, offset: Size }

// The names to which one library is a latecomer. Each goes by its position among the `exporters`.
data LateExports { offsets: Map<Size, Size> = Map(), families: Set<Size> = Set() }

pub data Supplier { library: Size, address: u64 }

// A process's first mapping of each library that has exports, in the order that they were made.
// `members` has the positions there of each family's libraries.
type Scope {
  mapped: Map<Size, FirstMapping> = Map(),
  members: Map<Size, List<Size>> = Map(),
  known: ProofOnly<Addresses> = proof_only(Addresses()),
}
  // The earliest that exports a name supplies it.
  claim every name: Text {
    @known.get(name)
      == if @mapped.entry_list().first_where(entry => entry.value.exported.has(name))
          is some(entry) {
            entry.value.exported.get(name)
          } else {
            none
          }
  }
  claim every family: Size { are_rising(@members.get(family) else [], @mapped.size) }

type FirstMapping { base: u64, exported: ProofOnly<Addresses> }

pub fn Suppliers.new() -> Suppliers {
  claim result.images.is_empty()
    and every process: ProcessId { result.known_to(process).is_empty() }

  Suppliers {}
}

pub fn Suppliers.add_library(edit self, take image: Frozen<Image>) {
  claim identical(@images, old @images + [image])
  claim every process: ProcessId { identical(@known_to(process), (old self).known_to(process)) }

  library = @images.size
  @late.push(LateExports {})
  for done, one in image.symbols.exports {
    invariant @late.size == library + 1
      and every i in 0..library { identical(@late[i], (old @late)[i]) }
    invariant are_indexed(@exporters, @late)
    invariant every name: Text {
      every other: Exporter {
        (@exporters.get(name) else []).has(other)
          == (((old @exporters).get(name) else []).has(other)
            or (other.library == library and any i in 0..done {
              image.symbols.exports[i].name == name
                and image.symbols.exports[i].offset == other.offset
            }))
      }
    }

    number = @exporters.position_or_insert(one.name, [])
    edit listed = @exporters.value_at(number)
    if listed.size >= few {
      @late[library].offsets[number] = one.offset
      @late[library].families.add(listed[0].library)
    }

    listed.push(Exporter { library, offset: one.offset })
  }

  @images.push(image)
}

// Lets a library supply whichever of its names the process has no supplier for yet.
pub fn Suppliers.add_mapping(edit self, process: ProcessId, site: Site) {
  proved require site.library < @images.size and @images[site.library].fits_at(site.base)
  claim @changes_only(process, old self)
  claim every name: Text {
    @known_to(process).get(name)
      == ((old self).known_to(process).get(name)
        else @images[site.library].exported_at(site.base).get(name))
  }

  if @images[site.library].symbols.exports.is_empty() { return }
  @scopes.get_or_insert(process, Scope {}).add(@images, @late, site)
}

fn Scope.add(edit self, images: [Frozen<Image>], late: [LateExports], site: Site) {
  proved require @is_valid(images, late)
    and site.library < images.size
    and images[site.library].fits_at(site.base)
  claim @is_valid(images, late)
  claim every name: Text {
    @known.get(name)
      == ((old @known).get(name) else images[site.library].exported_at(site.base).get(name))
  }

  if @mapped.has(site.library) { return }
  exported: ProofOnly<Addresses> = proof_only(images[site.library].exported_at(site.base))
  @known = proof_only(exported.union(@known))
  position = @mapped.size
  @mapped[site.library] = FirstMapping { base: site.base, exported }
  joined = late[site.library].families.keys()
  for done, family in joined {
    invariant every other: Size { are_rising(@members.get(other) else [], position + 1) }
    invariant every i in 0..done { (@members.get(joined[i]) else []).has(position) }
    invariant every other: Size {
      every member in (old @members).get(other) else [] {
        (@members.get(other) else []).has(member)
      }
    }

    @members.get_or_insert(family, []).push(position)
  }
}

pub fn Suppliers.remove_process(edit self, process: ProcessId) {
  claim @changes_only(process, old self) and @known_to(process).is_empty()

  @scopes.swap_remove(process)
}

// This takes a few steps however many libraries the process has, and seldom more however many
// export the name.
pub fn Suppliers.find(self, process: ProcessId, name: Text) -> Supplier? {
  claim terminates
  claim result?.address == @known_to(process).get(name)

  @find_in(try @scopes.get(process), name)
}

inline fn Suppliers.find_in(self, scope: Scope, name: Text) -> Supplier? {
  proved require scope.is_valid(@images, @late)
  claim result?.address == scope.known.get(name)

  proof supplier_is_listed(self, scope, name)
  number = try @exporters.position(name)
  prove is_indexed(@exporters.value_at(number), number, @late)
  earliest = try scope.earliest_of(@exporters.value_at(number), number, @late)
  first = try scope.mapped.get(earliest.library)
  Supplier { library: earliest.library, address: first.base + u64(earliest.offset) }
}

// Returns the exporter of a name that has the earliest mapping, if any of them is mapped.
inline fn Scope.earliest_of(
  self,
  exporters: [Exporter],
  number: Size,
  late: [LateExports],
) -> Exporter? {
  proved require is_indexed(exporters, number, late) and @lists_members(late)
  claim if result is some(earliest) { exporters.has(earliest) }
  claim every one in exporters { result is some(earliest) and @rank(earliest) <= @rank(one) }

  best = try exporters.first_items(few).min_by(one => @rank(one))
  if exporters.size <= few { return best }
  spec family = exporters[0].library
  prove every i in few..exporters.size {
    @rank(exporters[i]) == @mapped.size or (@members.get(family) else []).has(@rank(exporters[i]))
  }

  members = @members.get(exporters[0].library) else return best
  for tried, position in members {
    invariant every i in few..exporters.size { not members[..tried].has(@rank(exporters[i])) }

    if position >= @rank(best) { break }

    // Most of this family lack the name, so it's quicker to go through those that have it.
    if tried == exporters.size { return exporters.min_by(one => @rank(one)) }
    library = @mapped.key_at(position)
    if late[library].offsets.get(number) is some(offset) { return Exporter { library, offset } }
  }

  best
}

// A library that isn't mapped comes after all that are.
inline fn Scope.rank(self, exporter: Exporter) -> Int {
  @mapped.position(exporter.library) else @mapped.size
}

pub fn Suppliers.address_of(self, process: ProcessId, name: Text) -> u64? {
  claim result == @known_to(process).get(name)

  @find(process, name)?.address
}

// The address that a name gets from the earliest of some mappings that exports it.
pub spec fn earliest_export(images: [Frozen<Image>], mappings: [Mapping], name: Text) -> u64? {
  opaque

  claim if mappings.is_empty() { result is none }

  first = try mappings.find_where(mapping => exported_by(images, mapping).has(name))
  exported_by(images, mappings[first]).get(name)
}

pub spec fn exported_by(images: [Frozen<Image>], mapping: Mapping) -> Addresses {
  if images.get(mapping.library) is some(image) {
    image.exported_at(mapping.base)
  } else {
    Addresses()
  }
}

// Whether a process has just the names that these mappings give it.
pub spec fn Suppliers.follows(self, process: ProcessId, mappings: [Mapping]) -> Bool {
  every name: Text {
    @known_to(process).get(name) == earliest_export(@images, mappings, name)
  }
}

spec fn are_rising(positions: [Size], limit: Int) -> Bool {
  every j, later in positions {
    later < limit and every i in 0..j { positions[i] <= later }
  }
}

spec fn are_indexed(exporters: Map<Text, List<Exporter>>, late: [LateExports]) -> Bool {
  (every number, entry in exporters.entry_list() { is_indexed(entry.value, number, late) })
    and every exports in late {
      every number: Size { number < exporters.size or not exports.offsets.has(number) }
    }
}

// Whether each latecomer to a name has it among its late exports, and no library has it wrongly.
spec fn is_indexed(exporters: [Exporter], number: Int, late: [LateExports]) -> Bool {
  (every i, one in exporters {
    one.library < late.size
      and (i < few
        or (late[one.library].offsets.get(number) == one.offset
          and late[one.library].families.has(exporters[0].library)))
  })
    and every library, exports in late {
      if exports.offsets.get(number) is some(offset) {
        any one in exporters { one.library == library and one.offset == offset }
      }
    }
}

spec fn Scope.lists_members(self, late: [LateExports]) -> Bool {
  every library: Size {
    if @mapped.position(library) is some(position) {
      library < late.size and every family: Size {
        if late[library].families.has(family) { (@members.get(family) else []).has(position) }
      }
    }
  }
}

spec fn Scope.is_valid(self, images: [Frozen<Image>], late: [LateExports]) -> Bool {
  late.size == images.size and @lists_members(late) and every library: Size {
    if @mapped.get(library) is some(first) {
      library < images.size
        and images[library].fits_at(first.base)
        and identical(first.exported, images[library].exported_at(first.base))
    }
  }
}

pub spec fn Suppliers.known_to(self, process: ProcessId) -> Addresses {
  if @scopes.get(process) is some(scope) { scope.known } else { Addresses() }
}

pub spec fn Suppliers.changes_only(self, process: ProcessId, before: Suppliers) -> Bool {
  identical(@images, before.images) and every other: ProcessId {
    other == process or identical(@known_to(other), before.known_to(other))
  }
}
