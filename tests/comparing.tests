// Makes the same calls on the real pager and on the plain one, with pages of several sizes, a
// damaged library, an empty one, imports, and processes that have ended.

import codec
import fixups { Image, LibraryId, Pager, ProcessId }
import random { Rng }
import ./helpers { image_of }
import ./plain
import ./plain_pager { Library, PlainPager, Sharing }

// Each column is a mix of steps, and says how often each is drawn.
table Step     | paging: Int | unmapping: Int {
  map          | 29          | 29
  unmap        | 0           | 36
  read         | 29          | 29
  read_pointer | 92          | 92
  write        | 8           | 8
  drop_page    | 8           | 8
  drop_all     | 8           | 8
  exit         | 8           | 8
  switch       | 29          | 29
  jump         | 29          | 29
}

type Mix = paging | unmapping

// Returns each step as many times as its weight.
fn Mix.steps(self) -> List<Step> {
  Step.all.flat_map(
    step => List.filled(if self is :paging { step.paging } else { step.unmapping }, step)
  )
}

const bases: List<u64> = [0, 32, 99, 256, 0x1_0000, 0x1_0000_0000, u64.max_value() - 256]

// Calls come from one process, near one address, until a step changes those. So a page is often
// read again just after something has happened to it.
data Pair {
  real: Pager,
  plain: PlainPager,
  libraries: List<LibraryId>,
  processes: List<(ProcessId, Int)>,
  current: Int = 0,
  near: u64 = 0,
}

fn without_names(page_sizes: [Int], edit rng: Rng) -> List<Library> {
  var images = page_sizes.map(size => plain.random_source(rng.below(1000), size, 4).image())
  var damaged = copy images[0].bytes
  for _ in 0..4 { damaged[rng.below(damaged.size - 13)] = u8(rng.below(256)) }
  images.append([Image.open(damaged), Image.build([], [])])

  List.filled_by(images.size, i => Library {
    name: "lib{i}",
    image: images[i],
    exports: [],
    imports: [],
  })
}

// The first library's first import has a bad chain, and the last library is empty. Two have one
// name.
fn with_names(page_sizes: [Int], edit rng: Rng) -> List<Library> {
  List.filled_by(page_sizes.size + 1, i => {
    page_count = if i < page_sizes.size { 4 } else { 0 }
    var source = plain.random_source(rng.below(1000), page_sizes.get(i) else 8, page_count)
    source.add_names(edit rng)
    var file = copy source.image().bytes
    if i == 0 and source.imports.first() is some(one) { file[one.offset + 7] = 1 }
    Library {
      name: "lib{i % 3}",
      image: Image.open(file),
      exports: source.exports,
      imports: source.imports,
    }
  })
}

fn new_pair(named: [Library]) -> Pair {
  var real = Pager.new(), model = PlainPager.new(copy named)
  libraries = named.map(library => real.add_library(library.name, library.image))
  processes = List.filled_by(3, _ => (real.spawn("app"), model.spawn()))
  Pair { real, plain: model, libraries, processes }
}

fn outcome<T: Owned + Shown, E: Shown>(call: fn() -> T fails E) -> Text {
  answer = call() catch e { return "failed: {e}" }
  "{answer}"
}

fn Pair.take_steps(edit self, mix: Mix, count: Int, edit rng: Rng) {
  steps = mix.steps()
  for _ in 0..count {
    @take_step(steps[rng.below(steps.size)], edit rng)
    expect @real.usage() == @plain.usage()
  }
}

fn Pair.take_step(edit self, step: Step, edit rng: Rng) {
  (id, number) = @processes[@current]
  address = @near +% u64(rng.below(12))
  size = rng.below([3, 9, 70][rng.below(3)])
  match step {
    :map => _ = @map(rng.below(@libraries.size), bases[rng.below(bases.size)])
    :unmap => @unmap_any(edit rng)
    :read => expect outcome(() => codec.hex(@real.read(id, address, size)))
      == outcome(() => codec.hex(@plain.read(number, address, size)))
    :read_pointer => expect outcome(() => @real.read_pointer(id, address))
      == outcome(() => @plain.read(number, address, 8).load_le64(0))
    :write => @write(address, rng.bytes(size))
    :drop_page => expect outcome(() => @real.drop_page(id, address))
      == outcome(() => @plain.drop_page(number, address))
    :drop_all => {
      @real.drop_fixed_pages()
      @plain.drop_fixed_pages()
    }
    :exit => {
      @end_current()
      expect @real.read_pointer(id, address) fails :no_such_process
      if rng.chance(0.8) { @replace_current() }
    }
    :switch => @current = rng.below(@processes.size)
    :jump => @near =
      bases[rng.below(bases.size)] +% u64(rng.below([40, 40, 260, 1 << 14, 1 << 18][rng.below(5)]))
  }
}

// Starts a process in both pagers, and makes it the current one.
fn Pair.spawn(edit self) {
  @current = @processes.size
  @processes.push((@real.spawn("app"), @plain.spawn()))
}

// Starts a process in place of the current one, which has ended.
fn Pair.replace_current(edit self) {
  @processes.remove(@current)
  @spawn()
}

// Returns whether both pagers mapped the library. Otherwise both have failed in the same way.
fn Pair.map(edit self, library: Int, base: u64) -> Bool {
  (id, number) = @processes[@current]
  @plain.map(number, library, base) catch expected {
    expect @real.map(id, @libraries[library], base) fails fixups.MapError(e) and e == expected
    return false
  }

  @real.map(id, @libraries[library], base)
  true
}

fn Pair.write(edit self, address: u64, bytes: [u8]) {
  (id, number) = @processes[@current]
  @plain.write(number, address, bytes) catch expected {
    expect @real.write(id, address, bytes) fails fixups.Fault(e) and e == expected
    return
  }

  @real.write(id, address, bytes)
}

fn Pair.expect_same_report(self) {
  numbers = Map.of_pairs(@processes)
  for library, described in @real.report().libraries {
    users = described.users.map(user => (numbers[user.process], user.base))
    pages: List<Sharing> =
      List.filled_by(described.page_count, page => @plain.sharing(library, page, users))
    runs = pages.chunks_by(page => copy page).list()
    expect described.runs.map(run => run.page_count) == runs.map(run => run.size)

    text = "{described}"
    rows = text.lines().filter(line => line.starts_with("  page"))
    for i, run in described.runs {
      expected = runs[i][0]
      expect described.groups(run)
        == expected.groups.map(group => group.map(k => described.users[k]))
      expect run.copies == expected.groups.size
      expect (run.has_pointers, run.has_imports) == (expected.has_pointers, expected.has_imports)
      expect users.is_empty() or rows[i].ends_with("  {expected.wording}")
    }
  }
}

// This usually picks one of the process's mappings, and often maps that library again.
fn Pair.unmap_any(edit self, edit rng: Rng) {
  (id, number) = @processes[@current]
  guess = (rng.below(@libraries.size), bases[rng.below(bases.size)])
  choices = @plain.mapped(number) + [guess]
  (library, base) = choices[rng.below(choices.size)]
  if rng.chance(0.5) { @overwrite_imports(edit rng) }
  @plain.unmap(number, library, base) catch expected {
    expect @real.unmap(id, @libraries[library], base) fails fixups.UnmapError(e) and e == expected
    return
  }

  @real.unmap(id, @libraries[library], base)
  expect @real.usage() == @plain.usage()
  if rng.chance(0.5) { expect @map(library, base) }
}

// Sets some imports to zero, to their supplier's address, to one that's a bit off, or to a base.
fn Pair.overwrite_imports(edit self, edit rng: Rng) {
  share = [0.1, 0.9, 1.0][rng.below(3)]
  for (slot, supplier) in @plain.import_slots(@processes[@current].1) {
    if not rng.chance(share) { continue }
    address = supplier else 0
    values = [0, address, address ^ (1 << rng.below(64)), bases[rng.below(bases.size)]]
    @write(slot, values[rng.below(values.size)].le_bytes())
  }
}

fn Pair.end_current(edit self) {
  (id, number) = @processes[@current]
  expect @real.exit(id) == @plain.exit(number)
}

// Maps a library at 0, and others anywhere. Then it uses some of the first one's pages.
fn Pair.map_and_touch(edit self, edit rng: Rng) {
  expect @map(rng.below(@libraries.size - 1), 0)
  for _ in 0..rng.below(4) { @take_step(:map, edit rng) }
  for _ in 0..rng.below(8) {
    @near = u64(rng.below(256 >> rng.below(4)))
    @take_step(if rng.chance(0.1) { :write } else { :read_pointer }, edit rng)
  }
}

fn compare(seed: Int, page_sizes: [Int], step_count: Int, mix: Mix) {
  var rng = random.new(seed)
  var pair = new_pair(without_names(page_sizes, edit rng))
  pair.take_steps(mix, step_count, edit rng)
}

// There are more processes here, which start with some libraries, so that they often meet.
fn compare_with_names(seed: Int, page_sizes: [Int], round_count: Int, mix: Mix) {
  var rng = random.new(seed)
  var pair = new_pair(with_names(page_sizes, edit rng))
  for _ in 0..round_count {
    if pair.processes.size < 8 {
      pair.spawn()
    } else {
      pair.take_step(:switch, edit rng)
      pair.end_current()
      pair.replace_current()
    }

    pair.map_and_touch(edit rng)
    pair.take_steps(mix, 12, edit rng)
    pair.expect_same_report()
    for (id, number) in pair.processes {
      expect outcome(() => "{pair.real.missing_imports(id)}")
        == outcome(() => "{pair.plain.missing_imports(number)}")
    }
  }
}

test "without imports, the pager answers as a plain one does" (seed: Int) {
  compare(seed, [16, 8, 64], 400, :paging)
}

test "without imports, the two pagers agree over a long run at real page sizes" {
  compare(each(0..4), [64, 4096, 65_536], 10_000, :paging)
}

test "with imports, the pager answers and reports as a plain one does" (seed: Int) {
  compare_with_names(seed, [16, 8, 64], 20, :paging)
}

test "with imports, the two pagers agree over a long run" {
  compare_with_names(each(0..4), [64, 16, 128], 200, :paging)
}

test "as libraries are unmapped, the pager answers and reports as a plain one does" (seed: Int) {
  compare(seed, [16, 8, 64], 460, :unmapping)
  compare_with_names(seed, [16, 8, 64], 20, :unmapping)
}

test "as libraries are unmapped, the two pagers agree over a long run" {
  compare_with_names(each(0..4), [64, 16, 128], 200, :unmapping)
}

test "the two pagers agree on a library without imports whose pages are private to everyone" {
  image = image_of(4, pointers: [(4096, 0), (8192, 0)])
  var pair = new_pair([Library { name: "lib", image, exports: [], imports: [] }])
  for position in 0..pair.processes.size {
    pair.current = position
    expect pair.map(0, 0)
    for page in 0..4 { pair.write(u64(page * 4096), [1]) }
    pair.expect_same_report()

    // All four rows would read the same, but only the middle pages have pointers.
    expect pair.real.report().libraries[0].runs.map(run => run.page_count) == [1, 2, 1]
  }
}

// This doesn't ask the plain pager's unmap, which could share a mistake with the real one.
test "any library unloads once the imports that lead there are cleared, and no write is lost" (
  seed: Int,
) {
  var rng = random.new(seed)
  named = with_names([16, 8, 64], edit rng)
  var pair = new_pair(named)
  pair.map_and_touch(edit rng)
  for _ in 0..4 { pair.take_step(:map, edit rng) }
  (id, number) = pair.processes[pair.current]

  // Each import is written back as it is, so that its page is private.
  for (slot, supplier) in pair.plain.import_slots(number) {
    if supplier is some(address) { pair.write(slot, address.le_bytes()) }
  }

  mapped = pair.plain.mapped(number)
  (library, base) = mapped[rng.below(mapped.size)]
  end = base + u64(named[library].image.size())
  var kept = List<(u64, u64)>()
  for (slot, _) in pair.plain.import_slots(number) {
    if base <= slot < end { continue }
    pointer = pair.real.read_pointer(id, slot) catch _ { continue }

    // Zero can be a supplier's address here, but this can't.
    value = if base <= pointer <= end { u64(0xdead_0000) } else { pointer }
    pair.real.write(id, slot, value.le_bytes())
    kept.push((slot, value))
  }

  expect pair.real.unmap(id, pair.libraries[library], base) succeeds
  for (slot, value) in kept { expect pair.real.read_pointer(id, slot) == value }
}

// Processes with the same mappings are rare above. Here they differ by a step at most.
test "processes that are alike are reported rightly, and keep their copies in any order of exits" (
  seed: Int,
) {
  var rng = random.new(seed)
  var pair = new_pair(with_names([16, 8, 64], edit rng))
  pair.map_and_touch(edit rng)
  original = pair.plain.mapped(pair.processes[0].1)
  for _ in 0..8 {
    var mapped = copy original
    if rng.chance(0.2) { rng.shuffle(edit mapped) }
    pair.spawn()
    for (library, base) in mapped { expect pair.map(library, base) }
    if rng.chance(0.3) { pair.take_step(:map, edit rng) }
    if rng.chance(0.2) { pair.take_step(:unmap, edit rng) }
    if rng.chance(0.2) { pair.take_steps(:unmapping, 6, edit rng) }
  }

  rng.shuffle(edit pair.processes)
  for position in 0..pair.processes.size {
    pair.expect_same_report()
    pair.current = position
    pair.end_current()
    expect pair.real.usage() == pair.plain.usage()
  }
}
