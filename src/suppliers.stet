// Which library supplies each name to each process. Of the process's mappings that export the name,
// the earliest wins.
//
// A library's exports are listed once, as it's added (exporters.stet), so mapping it only has to
// note its base. A name is looked up when a page needs it.

must only panic explicitly

part rebinding, twins, proofs/suppliers

import ./exporters { Exporter, Exporters, FamilyMembers }
import ./image { Addresses, Image }
import ./process { Mapping, ProcessId, Site, without }

// Libraries go by their positions in the pager.
pub type Suppliers {
  pub readonly images: List<Frozen<Image>> = [],
  exporters: Exporters = Exporters.new(),
  scopes: Map<ProcessId, Scope> = Map(),
}
  claim every name: Text {
    every one: Exporter {
      @exporters.of(name).has(one)
        == (one.library < @images.size and @images[one.library].export_offset(name) == one.offset)
    }
  }
  claim @exporters.library_count() == @images.size
  claim every process: ProcessId {
    if @scopes.get(process) is some(scope) { scope.is_valid(@images, @exporters) }
  }

pub data Supplier { library: Size, address: u64 }

// A process's first mapping of each library that has exports, in the order that they were made.
// `members` only makes it quicker to find the earliest of many exporters.
type Scope {
  mapped: Map<Size, FirstMapping> = Map(),
  members: FamilyMembers = Map(),
  known: ProofOnly<Addresses> = proof_only(Addresses()),
}
  // The earliest that exports a name supplies it.
  claim every name: Text {
    @known.get(name)
      == if @mapped.entry_list().first_where(entry => entry.value.exported.has(name))
          is some(entry) {
            entry.value.exported.get(name)
          } else {
            none
          }
  }

type FirstMapping { base: u64, exported: ProofOnly<Addresses> }

pub fn Suppliers.new() -> Suppliers {
  claim result.images.is_empty()
    and every process: ProcessId { result.known_to(process).is_empty() }

  Suppliers {}
}

pub fn Suppliers.add_library(edit self, take image: Frozen<Image>) {
  claim identical(@images, old @images + [image])
  claim every process: ProcessId { identical(@known_to(process), (old self).known_to(process)) }

  @exporters.add_library(image.value)
  @images.push(image)
}

// Lets a library supply whichever of its names the process has no supplier for yet.
pub fn Suppliers.add_mapping(edit self, process: ProcessId, site: Site) {
  proved require site.library < @images.size and @images[site.library].fits_at(site.base)
  claim @changes_only(process, old self)
  claim every name: Text {
    @known_to(process).get(name)
      == ((old self).known_to(process).get(name)
        else @images[site.library].exported_at(site.base).get(name))
  }

  if @images[site.library].symbols.exports.is_empty() { return }
  @scopes.get_or_insert(process, Scope {}).add(@images, @exporters, site)
}

fn Scope.add(edit self, images: [Frozen<Image>], exporters: Exporters, site: Site) {
  proved require @is_valid(images, exporters)
    and site.library < images.size
    and images[site.library].fits_at(site.base)
  claim @is_valid(images, exporters)
  claim every name: Text {
    @known.get(name)
      == ((old @known).get(name) else images[site.library].exported_at(site.base).get(name))
  }

  if @mapped.has(site.library) { return }
  exported: ProofOnly<Addresses> = proof_only(images[site.library].exported_at(site.base))
  @known = proof_only(exported.union(@known))
  exporters.join_families(site.library, @mapped.size, edit @members)
  @mapped[site.library] = FirstMapping { base: site.base, exported }
}

pub fn Suppliers.remove_process(edit self, process: ProcessId) {
  claim @changes_only(process, old self) and @known_to(process).is_empty()

  @scopes.swap_remove(process)
}

// This takes a few steps however many libraries the process has, and seldom more however many
// export the name.
pub fn Suppliers.find(self, process: ProcessId, name: Text) -> Supplier? {
  claim terminates
  claim result?.address == @known_to(process).get(name)

  @find_in(try @scopes.get(process), name)
}

inline fn Suppliers.find_in(self, scope: Scope, name: Text) -> Supplier? {
  proved require scope.is_valid(@images, @exporters)
  claim result?.address == scope.known.get(name)

  proof supplier_is_listed(self, scope, name)
  earliest = try @exporters.earliest(name, scope.mapped, scope.members)
  first = try scope.mapped.get(earliest.library)
  Supplier { library: earliest.library, address: first.base + u64(earliest.offset) }
}

pub fn Suppliers.address_of(self, process: ProcessId, name: Text) -> u64? {
  claim result == @known_to(process).get(name)

  @find(process, name)?.address
}

// The address that a name gets from the earliest of some mappings that exports it.
pub spec fn earliest_export(images: [Frozen<Image>], mappings: [Mapping], name: Text) -> u64? {
  opaque

  claim if mappings.is_empty() { result is none }

  first = try mappings.find_where(mapping => exported_by(images, mapping).has(name))
  exported_by(images, mappings[first]).get(name)
}

pub spec fn exported_by(images: [Frozen<Image>], mapping: Mapping) -> Addresses {
  if images.get(mapping.library) is some(image) {
    image.exported_at(mapping.base)
  } else {
    Addresses()
  }
}

// Whether a process has just the names that these mappings give it.
pub spec fn Suppliers.follows(self, process: ProcessId, mappings: [Mapping]) -> Bool {
  every name: Text {
    @known_to(process).get(name) == earliest_export(@images, mappings, name)
  }
}

spec fn Scope.is_valid(self, images: [Frozen<Image>], exporters: Exporters) -> Bool {
  exporters.library_count() == images.size
    and exporters.lists_all(@mapped, @members)
    and every library: Size {
      if @mapped.get(library) is some(first) {
        library < images.size
          and images[library].fits_at(first.base)
          and identical(first.exported, images[library].exported_at(first.base))
      }
    }
}

pub spec fn Suppliers.known_to(self, process: ProcessId) -> Addresses {
  if @scopes.get(process) is some(scope) { scope.known } else { Addresses() }
}

pub spec fn Suppliers.changes_only(self, process: ProcessId, before: Suppliers) -> Bool {
  identical(@images, before.images) and every other: ProcessId {
    other == process or identical(@known_to(other), before.known_to(other))
  }
}
