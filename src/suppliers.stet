// Which library supplies each name to each process. A library's exports are listed once, as it's
// added, so mapping it only has to note its base. A name is looked up when a page needs it.

must only panic explicitly

import ./image { Addresses, Image }
import ./process { ProcessId }

// Libraries go by their positions in the pager.
pub type Suppliers {
  pub readonly images: List<Frozen<Image>> = [],
  exporters: Map<Text, List<Exporter>> = Map(),
  scopes: Map<ProcessId, Scope> = Map(),
}
  claim every name: Text {
    every one: Exporter {
      (@exporters.get(name) else []).has(one)
        == (one.library < @images.size and @images[one.library].export_offset(name) == one.offset)
    }
  }
  claim every process: ProcessId {
    every library: Size {
      if @scopes.get(process) is some(scope) and scope.mapped.get(library) is some(first) {
        library < @images.size
          and @images[library].fits_at(first.base)
          and identical(first.exported, @images[library].exported_at(first.base))
      }
    }
  }

data Exporter { library: Size, offset: Size }

pub data Supplier { library: Size, address: u64 }

// A process's first mapping of each library that has exports, in the order that they were made.
type Scope {
  mapped: Map<Size, FirstMapping> = Map(),
  known: ProofOnly<Addresses> = proof_only(Addresses()),
}
  // The earliest that exports a name supplies it.
  claim every name: Text {
    @known.get(name)
      == if @mapped.entry_list().first_where(entry => entry.value.exported.has(name))
          is some(entry) {
            entry.value.exported.get(name)
          } else {
            none
          }
  }

type FirstMapping { base: u64, exported: ProofOnly<Addresses> }

pub fn Suppliers.new() -> Suppliers {
  claim result.images.is_empty()
    and every process: ProcessId { result.known_to(process).is_empty() }

  Suppliers {}
}

pub fn Suppliers.add_library(edit self, take image: Frozen<Image>) {
  claim identical(@images, old @images + [image])
  claim every process: ProcessId { identical(@known_to(process), (old self).known_to(process)) }

  library = @images.size
  for done, one in image.symbols.exports {
    invariant every name: Text {
      every other: Exporter {
        (@exporters.get(name) else []).has(other)
          == (((old @exporters).get(name) else []).has(other)
            or (other.library == library and any i in 0..done {
              image.symbols.exports[i].name == name
                and image.symbols.exports[i].offset == other.offset
            }))
      }
    }

    @exporters.get_or_insert(one.name, []).push(Exporter { library, offset: one.offset })
  }

  @images.push(image)
}

// Lets a library supply whichever of its names the process has no supplier for yet.
pub fn Suppliers.add_mapping(edit self, process: ProcessId, library: Size, base: u64) {
  proved require library < @images.size and @images[library].fits_at(base)
  claim @changes_only(process, old self)
  claim every name: Text {
    @known_to(process).get(name)
      == ((old self).known_to(process).get(name) else @images[library].exported_at(base).get(name))
  }

  if @images[library].symbols.exports.is_empty() { return }
  exported: ProofOnly<Addresses> = proof_only(@images[library].exported_at(base))
  edit scope = @scopes.get_or_insert(process, Scope {})
  if not scope.mapped.has(library) { scope.add(library, FirstMapping { base, exported }) }
}

fn Scope.add(edit self, library: Size, take first: FirstMapping) {
  proved require not @mapped.has(library)
  claim identical(@known, first.exported.union(old @known))

  @known = proof_only(first.exported.union(@known))
  @mapped[library] = first
}

pub fn Suppliers.remove_process(edit self, process: ProcessId) {
  claim @changes_only(process, old self) and @known_to(process).is_empty()

  @scopes.swap_remove(process)
}

// This only looks at the libraries that export the name, however many the process has.
pub fn Suppliers.find(self, process: ProcessId, name: Text) -> Supplier? {
  claim terminates
  claim result?.address == @known_to(process).get(name)

  scope = try @scopes.get(process)
  proof supplier_is_listed(self, scope, process, name)
  exporters = try @exporters.get(name)
  earliest = try exporters.min_by(one => scope.mapped.position(one.library) else scope.mapped.size)
  first = try scope.mapped.get(earliest.library)
  Supplier { library: earliest.library, address: first.base + u64(earliest.offset) }
}

pub fn Suppliers.address_of(self, process: ProcessId, name: Text) -> u64? {
  claim result == @known_to(process).get(name)

  @find(process, name)?.address
}

// A name has the address that its exporter with the earliest mapping gives it.
proof fn supplier_is_listed(suppliers: Suppliers, scope: Scope, process: ProcessId, name: Text) {
  spec exporters = suppliers.exporters.get(name) else []

  require suppliers.scopes.get(process) is some(found) and identical(found, scope)

  claim every one in exporters {
    if scope.mapped.get(one.library) is some(first) {
      first.exported.get(name) is some(address) and address == first.base + one.offset
    }
  }

  claim every entry in scope.mapped.entry_list() {
    if entry.value.exported.has(name) {
      any one in exporters { one.library == entry.key }
    }
  } by {
    if suppliers.images[entry.key].export_offset(name) is some(offset) {
      prove exporters.has(Exporter { library: entry.key, offset: Size(offset) })
    }
  }
}

pub spec fn Suppliers.known_to(self, process: ProcessId) -> Addresses {
  if @scopes.get(process) is some(scope) { scope.known } else { Addresses() }
}

pub spec fn Suppliers.changes_only(self, process: ProcessId, before: Suppliers) -> Bool {
  identical(@images, before.images) and every other: ProcessId {
    other == process or identical(@known_to(other), before.known_to(other))
  }
}
