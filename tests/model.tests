// Several processes take turns on one pager. In the model, each has its own memory, all fixed at
// load time, and nothing is ever shared or dropped.

import fixups { LibraryId, Pager, ProcessId, User }
import random
import ./plain { Source }

const page_size = 16
const library_size = 4 * page_size

// With so few, processes often meet. The last base overlaps the two before it.
const bases: List<Int> = [0, 64, 128, 99]
const address_count = 200

type Step = map | read | write | drop_page | drop_all | restart

const mix: List<Step> = [:map, :map, :read, :read, :read, :write, :drop_page, :drop_page]

data Loaded { library: Int, base: Int, memory: List<u8>, written: Set<Int> }
data App { id: ProcessId, loaded: List<Loaded> = [] }
data World { pager: Pager, sources: List<Source>, libraries: List<LibraryId>, apps: List<App> }

fn new_world(seed: Int) -> World {
  var pager = Pager.new()
  sources = [seed, seed ^ 1].map(library_seed => plain.random_source(library_seed, page_size, 4))
  libraries = sources.map(source => pager.add_library("lib", source.image()))
  apps = List.filled_by(4, _ => App { id: pager.spawn("app") })
  World { pager, sources, libraries, apps }
}

fn App.holder(self, address: Int) -> edit Loaded? {
  @loaded.first_where(loaded => loaded.base <= address < loaded.base + library_size)
}

fn World.take_step(edit self, step: Step, edit rng: random.Rng) {
  edit app = @apps[rng.below(@apps.size)]
  address = rng.below(address_count)
  size = rng.below(2 * page_size)
  addresses = List.filled_by(size, i => address + i)
  gap = addresses.first_where(one => app.holder(one) is none)
  match step {
    :map => {
      library = rng.below(@libraries.size)
      base = bases[rng.below(bases.size)]
      if app.loaded.any(loaded => (loaded.base - base).abs() < library_size) {
        expect @pager.map(app.id, @libraries[library], u64(base)) fails :overlaps(_)
      } else {
        @pager.map(app.id, @libraries[library], u64(base))
        memory = @sources[library].loaded(u64(base))
        app.loaded.push(Loaded { library, base, memory, written: Set() })
      }
    }
    :read => if gap is some(first) {
      expect @pager.read(app.id, u64(address), size) fails :unmapped(at) and at == first
    } else {
      expected = addresses.filter_map(one => app.holder(one).map(it => it.memory[one - it.base]))
      expect @pager.read(app.id, u64(address), size) == expected
      if size >= 8 {
        expect @pager.read_pointer(app.id, u64(address)) == expected.le64(0)
      }
    }
    :write => if gap is some(first) {
      expect @pager.write(app.id, u64(address), rng.bytes(size)) fails :unmapped(at) and at == first
    } else {
      bytes = rng.bytes(size)
      @pager.write(app.id, u64(address), bytes)
      for i, one in addresses {
        edit loaded = app.holder(one) else panic("there's no gap")
        loaded.memory[one - loaded.base] = bytes[i]
        loaded.written.add((one - loaded.base) / page_size)
      }
    }
    :drop_page => if app.holder(address) is none {
      expect @pager.drop_page(app.id, u64(address)) fails :unmapped(_)
    } else {
      before = @pager.usage().fixed_pages
      dropped = @pager.drop_page(app.id, u64(address))
      expect @pager.usage().fixed_pages == before - Int(dropped)
    }
    :drop_all => @pager.drop_fixed_pages()
    :restart => {
      expect @pager.exit(app.id)
      app = App { id: @pager.spawn("app") }
    }
  }
}

fn World.loaded_by(self, user: User) -> Loaded {
  app = @apps.first_where(app => app.id == user.process) else panic("the report has a stranger")
  app.loaded.first_where(loaded => loaded.base == user.base) else panic("the report has a bad base")
}

// Two users belong in one group exactly when neither has written to the page, and its bytes are the
// same for both.
fn World.expect_true_report(self) {
  for number, library in @pager.report().libraries {
    user_count = @apps.sum(app => app.loaded.count(loaded => loaded.library == number))
    pages = library.runs.flat_map(run => List.filled_by(run.page_count, i => run.first_page + i))
    expect pages == [0, 1, 2, 3]
    for run in library.runs {
      var members = List<(Int, User)>()
      for group, users in library.groups(run) { members.append(users.map(user => (group, user))) }
      expect members.size == user_count and run.copies == library.groups(run).size
      for i, (group_a, user_a) in members {
        for (group_b, user_b) in members[..i] {
          expect user_a != user_b
          for page in run.first_page..run.first_page + run.page_count {
            expect (group_a == group_b) == can_share(@loaded_by(user_a), @loaded_by(user_b), page)
          }
        }
      }
    }
  }
}

fn can_share(a: Loaded, b: Loaded, page: Int) -> Bool {
  start = page * page_size
  not a.written.has(page)
    and not b.written.has(page)
    and a.memory[start..start + page_size] == b.memory[start..start + page_size]
}

// Has every process read all of its memory, which should then take as many pages as were reported.
fn World.expect_true_memory(edit self) {
  @pager.drop_fixed_pages()
  var straight_from_images = Set<(Int, Int)>()
  for app in @apps {
    for loaded in app.loaded {
      expect @pager.read(app.id, u64(loaded.base), library_size) == loaded.memory
      pointers = @sources[loaded.library].pointers
      for page in 0..4 {
        if not loaded.written.has(page)
            and not pointers.any(one => one.offset / page_size == page) {
          straight_from_images.add((loaded.library, page))
        }
      }
    }
  }

  usage = @pager.usage()
  expect usage.private_pages == @apps.sum(app => app.loaded.sum(loaded => loaded.written.size))
  expect usage.fixed_pages + usage.private_pages + straight_from_images.size
    == @pager.report().libraries.sum(library => library.pages_needed())
}

test "processes that take turns see what they would with memory of their own" (
  seed: Int,
  steps: List<Step>,
) {
  var world = new_world(seed), rng = random.new(seed)

  // Generated lists are mostly short, so a longer run of ordinary steps comes first.
  for _ in 0..40 { world.take_step(mix[rng.below(mix.size)], edit rng) }
  for step in steps { world.take_step(step, edit rng) }
  world.expect_true_report()
  world.expect_true_memory()

  for app in world.apps { expect world.pager.exit(app.id) }
  expect world.pager.usage() == fixups.Usage { fixed_pages: 0, private_pages: 0 }
}

test "and they still do after a long run" {
  seed = each(0..4)
  var world = new_world(seed), rng = random.new(seed)
  for _ in 0..100 {
    for _ in 0..20 { world.take_step(mix[rng.below(mix.size)], edit rng) }
    world.take_step(Step.all[rng.below(Step.all.size)], edit rng)
    world.take_step(:restart, edit rng)
    world.expect_true_report()
  }

  world.expect_true_memory()
}
