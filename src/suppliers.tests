import idmap { Id }
import random
import ./importing { Import }
import ./placement { Placement }
import ./process { Process }
import ./symbols { Export }

fn app() -> ProcessId { Id.from_number<Process>(0) }

// Libraries 0 and 1 have eight bytes. The first exports alloc and free, and the second just alloc.
fn two_libraries() -> Suppliers {
  var suppliers = Suppliers.new()
  exports: List<Export> = [Export { name: "alloc", offset: 0 }, Export { name: "free", offset: 8 }]
  for count in [2, 1] {
    suppliers.add_library(Frozen.of(Image.build([0; 8], [], 8, exports[..count])))
  }

  suppliers
}

fn Suppliers.map_all(edit self, sites: [Site]) -> List<Mapping> {
  for site in sites { @add_mapping(app(), site) }
  List.filled_by(sites.size, serial => {
    Site { library, base } = sites[serial]
    placement = Id.from_number<Placement>(0)
    Mapping { serial, base, end: base + 8, library, placement, page_bits: 3 }
  })
}

fn at(library: Size, base: u64) -> Site { Site { library, base } }

test "without a mapping, its names pass to the earliest that's left" {
  var suppliers = two_libraries()
  mappings = suppliers.map_all([at(0, 0x100), at(1, 0x200), at(0, 0x300)])
  expect suppliers.plan_removal(app(), mappings, each(1, 2)).changes_nothing()

  rebinding = suppliers.plan_removal(app(), mappings, 0)
  expect suppliers.address_of(app(), "alloc") == 0x100
  suppliers.rebind(app(), rebinding)
  expect ["alloc", "free"].map(name => suppliers.address_of(app(), name)) == [0x200, 0x308]
}

test "a rebinding says which pages' imports it changes" {
  var suppliers = two_libraries()
  mappings = suppliers.map_all([at(1, 0x200), at(0, 0x100)])
  rebinding = suppliers.plan_removal(app(), mappings, 1)
  imports = [Import { offset: 0, name: "alloc" }, Import { offset: 8, name: "free" }]
  image = Image.build([0; 16], [], 8, imports: imports)
  expect not rebinding.has_changed_import(image, 0) and rebinding.has_changed_import(image, 1)
  expect rebinding.stranded_import(image, 0, u64(0x200).le_bytes()) is none
  expect rebinding.stranded_import(image, 1, u64(0x108).le_bytes()) == "free"
  expect rebinding.stranded_import(image, 1, u64(0x100).le_bytes()) is none
  expect rebinding.may_change([0x200, 0x108]) and not rebinding.may_change([0x200])
}

test "a name goes to its earliest mapping, whether few libraries export it or many" (seed: Int) {
  var rng = random.new(seed), suppliers = Suppliers.new(), exports = List<List<Export>>()
  var sites = List<Site>()
  shares = [0.05, 0.15, 0.15, 0.3, 0.9]
  for library in 0..40 {
    exports.push([])
    for i, share in shares {
      if library == 0 or rng.chance(share) {
        exports[library].push(Export { name: "f{i}", offset: rng.below(9) })
      }
    }

    suppliers.add_library(Frozen.of(Image.build([0; 8], [], 8, exports[library])))
  }

  for i in 0..rng.below(60) { sites.push(at(rng.below(40), u64(0x100 * i))) }
  var mappings = suppliers.map_all(sites)
  while not mappings.is_empty() {
    for name in exports[0].map(one => one.name) {
      offered = mappings.filter_map(mapping => {
        one = try exports[mapping.library].first_where(one => one.name == name)
        Supplier { library: mapping.library, address: mapping.base + u64(one.offset) }
      })

      expect suppliers.find(app(), name) == offered.first()
    }

    leaving = rng.below(mappings.size)
    suppliers.rebind(app(), suppliers.plan_removal(app(), mappings, leaving))
    mappings.remove(leaving)
  }
}
