// Several processes take turns on one pager. In the model, each has its own memory, all fixed at
// load time, and nothing is ever shared or dropped.

import fixups { BrokenChain, Fault, Image, LibraryId, LibraryReport, Pager, ProcessId, User }
import random
import ./plain { Source }

// `size` is that of the contents, which needn't fill their last page. A damaged library has a chain
// that leaves its first page with pointers.
data Shape { page_size: Int, size: Int, is_damaged: Bool = false }

// The model's addresses count from `origin`. Each call is made within `reach` bytes after a base.
data Layout { shapes: List<Shape>, origin: u64 = 0, bases: List<Int>, reach: Int }

// With so few bases, processes often meet. The last overlaps the two before it.
const simple = Layout {
  shapes: [Shape { page_size: 16, size: 64 }, Shape { page_size: 16, size: 64 }],
  bases: [0, 64, 128, 99],
  reach: 72,
}

const mixed_shapes: List<Shape> = [
  Shape { page_size: 8, size: 72 },
  Shape { page_size: 64, size: 100 },
  Shape { page_size: 16, size: 80, is_damaged: true },
  Shape { page_size: 32, size: 0 },
]

// Two of these bases only differ above their low 32 bits.
const mixed = Layout { shapes: mixed_shapes, bases: [0, 72, 200, 1 << 32], reach: 136 }

// At the last base, the first library ends at the last address, and the next two don't fit.
const high = Layout {
  shapes: mixed_shapes,
  origin: u64.max_value() - 272,
  bases: [0, 99, 200],
  reach: 136,
}

const large = Layout {
  shapes: [
    Shape { page_size: 4096, size: 5 * 4096 + 9, is_damaged: true },
    Shape { page_size: 65_536, size: 2 * 65_536 },
  ],
  origin: 0x7f00_0000_0000,
  bases: [0, 1, 1 << 20],
  reach: 80_000,
}

type Step = map | unmap | read | write | drop_page | drop_all | restart

const mix: List<Step> = [:map, :map, :read, :read, :read, :write, :drop_page, :drop_page]

// The source's contents are padded to whole pages.
data Library { id: LibraryId, source: Source, broken: BrokenChain? }
data Loaded { library: Int, base: Int, memory: List<u8>, written: Set<Int> }
data App { id: ProcessId, loaded: List<Loaded> = [] }
data World { layout: Layout, pager: Pager, libraries: List<Library>, apps: List<App> }

fn new_world(layout: Layout, seed: Int) -> World {
  var pager = Pager.new()
  libraries =
    List.filled_by(layout.shapes.size, i => add_library(edit pager, layout.shapes[i], seed ^ i))
  apps = List.filled_by(4, _ => App { id: pager.spawn("app") })
  World { layout, pager, libraries, apps }
}

fn add_library(edit pager: Pager, shape: Shape, seed: Int) -> Library {
  page_count = shape.size.ceil_div(shape.page_size)
  var source = plain.random_source(seed, shape.page_size, page_count)
  source.contents.truncate(shape.size)
  source.pointers.retain(one => one.offset + 8 <= shape.size and one.target <= shape.size)
  var file = copy source.image().bytes, broken: BrokenChain? = none
  if shape.is_damaged and source.pointers.map(one => one.offset).min() is some(slot) {
    file.store_le16(slot, 0xffff)
    broken = BrokenChain {
      page: slot / shape.page_size,
      offset: slot % shape.page_size + 0xffff,
      flaw: :leaves_page,
    }
  }

  source.contents.grow_to(page_count * shape.page_size, 0)
  Library { id: pager.add_library("lib", Image.open(file)), source, broken }
}

fn Library.has_pointers(self, page: Int) -> Bool {
  @source.pointers.any(one => one.offset / @source.page_size == page)
}

fn Library.page_count(self) -> Int { @source.contents.size / @source.page_size }

fn App.holder(self, address: Int) -> edit Loaded? {
  @loaded.first_where(loaded => loaded.base <= address < loaded.base + loaded.memory.size)
}

fn page_at(libraries: [Library], loaded: Loaded, address: Int) -> Int {
  (address - loaded.base) / libraries[loaded.library].source.page_size
}

// Returns what the first of some addresses that can't be read should fail with.
fn World.fault_at(self, app: App, addresses: [Int]) -> Fault? {
  for address in addresses {
    loaded = app.holder(address) else return :unmapped(@layout.origin + u64(address))
    if @libraries[loaded.library].broken is some(broken)
        and broken.page == page_at(@libraries, loaded, address) {
      return :broken_chain("lib", broken)
    }
  }

  none
}

fn World.take_step(edit self, step: Step, edit rng: random.Rng) {
  caller = rng.below(@apps.size)
  (origin, bases) = (@layout.origin, @layout.bases)
  room = Int(min(u64.max_value() - origin, 1 << 40))
  address = min(bases[rng.below(bases.size)] + rng.below(@layout.reach), room)
  real_address = origin + u64(address)
  size = rng.below(32)
  addresses = List.filled_by(size, i => address + i)
  fault = @fault_at(@apps[caller], addresses)
  edit app = @apps[caller]
  match step {
    :map => {
      number = rng.below(@libraries.size)
      library = @libraries[number]
      base = bases[rng.below(bases.size)]
      end = base + library.source.contents.size
      if end > room {
        expect @pager.map(app.id, library.id, origin + u64(base)) fails :base_too_high
      } else if bases.any(start => base <= start < end and app.holder(start) is not none) {
        // If two libraries share any address, they share the base of one of them.
        expect @pager.map(app.id, library.id, origin + u64(base)) fails :overlaps(_)
      } else {
        @pager.map(app.id, library.id, origin + u64(base))
        memory = library.source.loaded(origin + u64(base))
        app.loaded.push(Loaded { library: number, base, memory, written: Set() })
      }
    }
    :unmap => if not app.loaded.is_empty() {
      chosen = app.loaded[rng.below(app.loaded.size)]
      (number, base) = (chosen.library, chosen.base)
      @pager.unmap(app.id, @libraries[number].id, origin + u64(base))
      app.loaded.remove(
        app.loaded.find_last_where(one => one.library == number and one.base == base) else never
      )
    }
    :read => if fault is some(expected) {
      expect @pager.read(app.id, real_address, size) fails Fault(e) and e == expected
    } else {
      expected = addresses.filter_map(one => app.holder(one).map(it => it.memory[one - it.base]))
      expect @pager.read(app.id, real_address, size) == expected
      if size >= 8 {
        expect @pager.read_pointer(app.id, real_address) == expected.le64(0)
      }
    }
    :write => if fault is some(expected) {
      expect @pager.write(app.id, real_address, rng.bytes(size)) fails Fault(e) and e == expected
    } else {
      bytes = rng.bytes(size)
      @pager.write(app.id, real_address, bytes)
      for i, one in addresses {
        edit loaded = app.holder(one) else panic("there's no gap")
        loaded.memory[one - loaded.base] = bytes[i]
        loaded.written.add(page_at(@libraries, loaded, one))
      }
    }
    :drop_page => if app.holder(address) is none {
      expect @pager.drop_page(app.id, real_address) fails :unmapped(_)
    } else {
      before = @pager.usage().fixed_pages
      dropped = @pager.drop_page(app.id, real_address)
      expect @pager.usage().fixed_pages == before - Int(dropped)
    }
    :drop_all => @pager.drop_fixed_pages()
    :restart => {
      expect @pager.exit(app.id)
      app = App { id: @pager.spawn("app") }
    }
  }
}

fn World.loaded_by(self, user: User, library: Int) -> read Loaded {
  app = @apps.first_where(app => app.id == user.process) else panic("the report has a stranger")
  app.loaded.first_where(
    loaded => loaded.library == library and @layout.origin + u64(loaded.base) == user.base
  ) else panic("the report has a bad base")
}

fn World.expect_true_report(self) {
  described = @pager.report().libraries
  expect described.size == @libraries.size
  for number, library in described { @expect_true_of(number, library) }
}

// Two users belong in one group exactly when neither has written to the page, and its bytes are the
// same for both. A page with a broken chain is listed as it would be without the damage.
fn World.expect_true_of(self, number: Int, library: LibraryReport) {
  model = @libraries[number]
  user_count = @apps.sum(app => app.loaded.count(loaded => loaded.library == number))
  expect library.users.size == user_count and library.users.map(user => user.base).is_sorted()

  pages = library.runs.flat_map(run => List.filled_by(run.page_count, i => run.first_page + i))
  expect pages == List.filled_by(model.page_count(), i => i)
  for i in 1..library.runs.size {
    (earlier, later) = (library.runs[i - 1], library.runs[i])
    expect earlier.has_pointers != later.has_pointers or earlier.writers != later.writers
  }

  for run in library.runs {
    var members = List<(Int, User)>()
    for group, users in library.groups(run) { members.append(users.map(user => (group, user))) }
    expect members.size == user_count and run.copies == library.groups(run).size
    for page in run.first_page..run.first_page + run.page_count {
      expect run.has_pointers == model.has_pointers(page)
      for i, (group_a, user_a) in members {
        for (group_b, user_b) in members[..i] {
          expect user_a != user_b
          expect (group_a == group_b) == can_share(
            @loaded_by(user_a, number),
            @loaded_by(user_b, number),
            page,
            model.source.page_size,
          )
        }
      }
    }
  }
}

fn can_share(a: Loaded, b: Loaded, page: Int, page_size: Int) -> Bool {
  start = page * page_size
  not a.written.has(page)
    and not b.written.has(page)
    and a.memory[start..start + page_size] == b.memory[start..start + page_size]
}

// Has every process read all of its memory, which should then take as many pages as were reported,
// apart from those that are read from an image or refused.
fn World.expect_true_memory(edit self) {
  @pager.drop_fixed_pages()
  var straight_from_images = Set<(Int, Int)>(), refused = Set<(Int, Int)>()
  for app in @apps {
    for loaded in app.loaded {
      library = @libraries[loaded.library]
      (base, page_size) = (@layout.origin + u64(loaded.base), library.source.page_size)
      if library.broken is none {
        expect @pager.read(app.id, base, loaded.memory.size) == loaded.memory
      }

      for page in 0..library.page_count() {
        start = page * page_size
        if library.broken?.page == page {
          expect @pager.read(app.id, base + u64(start), page_size) fails :broken_chain(_, _)
          refused.add((loaded.library, loaded.base))
          continue
        }

        expect @pager.read(app.id, base + u64(start), page_size)
          == loaded.memory[start..start + page_size]
        if not loaded.written.has(page) and not library.has_pointers(page) {
          straight_from_images.add((loaded.library, page))
        }
      }
    }
  }

  usage = @pager.usage()
  expect usage.private_pages == @apps.sum(app => app.loaded.sum(loaded => loaded.written.size))
  expect usage.fixed_pages + usage.private_pages + straight_from_images.size + refused.size
    == @pager.report().libraries.sum(library => library.pages_needed())
}

test "processes that take turns see what they would with memory of their own" (
  seed: Int,
  steps: List<Step>,
) {
  var world = new_world(each(simple, mixed, high), seed), rng = random.new(seed)

  // Generated lists are mostly short, so a longer run of ordinary steps comes first.
  for _ in 0..40 { world.take_step(mix[rng.below(mix.size)], edit rng) }
  for step in steps { world.take_step(step, edit rng) }
  world.expect_true_report()
  world.expect_true_memory()

  for app in world.apps { expect world.pager.exit(app.id) }
  expect world.pager.usage() == fixups.Usage { fixed_pages: 0, private_pages: 0 }
}

test "and they still do after a long run" {
  seed = each(0..4)
  var world = new_world(each(simple, mixed, high, large), seed), rng = random.new(seed)
  for _ in 0..100 {
    for _ in 0..20 { world.take_step(mix[rng.below(mix.size)], edit rng) }
    world.take_step(Step.all[rng.below(Step.all.size)], edit rng)
    world.take_step(:restart, edit rng)
    world.expect_true_report()
  }

  world.expect_true_memory()
}
