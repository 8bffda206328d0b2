// Makes the same calls on the real pager and on the plain one, with pages of several sizes, a
// damaged library, an empty one, and processes that have ended.

import codec
import fixups { Image, LibraryId, Pager, ProcessId }
import random { Rng }
import ./plain
import ./plain_pager { PlainPager }

type Step = map | read | read_pointer | write | drop_page | drop_all | exit | switch | jump

const mix: List<Step> = [
  :map,
  :read,
  :read_pointer,
  :read_pointer,
  :read_pointer,
  :read_pointer,
  :switch,
  :jump,
]

const bases: List<u64> = [0, 32, 99, 256, 0x1_0000, 0x1_0000_0000, u64.max_value() - 256]

// Calls come from one process, near one address, until a step changes those. So a page is often
// read again just after something has happened to it.
data Pair {
  real: Pager,
  plain: PlainPager,
  libraries: List<LibraryId>,
  processes: List<(ProcessId, Int)>,
  current: Int = 0,
  near: u64 = 0,
}

fn new_pair(page_sizes: [Int], edit rng: Rng) -> Pair {
  var images = page_sizes.map(size => plain.random_source(rng.below(1000), size, 4).image())
  var damaged = copy images[0].bytes
  for _ in 0..4 { damaged[rng.below(damaged.size - 13)] = u8(rng.below(256)) }
  images.append([Image.open(damaged), Image.build([], [])])

  named = List.filled_by(images.size, i => ("lib{i}", images[i]))
  var real = Pager.new(), model = PlainPager.new(named)
  libraries = named.map(((name, image)) => real.add_library(name, image))
  processes = List.filled_by(3, _ => (real.spawn("app"), model.spawn()))
  Pair { real, plain: model, libraries, processes }
}

fn outcome<T: Owned + Shown, E: Shown>(call: fn() -> T fails E) -> Text {
  answer = call() catch e { return "failed: {e}" }
  "{answer}"
}

fn Pair.take_step(edit self, step: Step, edit rng: Rng) {
  (id, number) = @processes[@current]
  address = @near +% u64(rng.below(12))
  size = rng.below([3, 9, 70][rng.below(3)])
  match step {
    :map => {
      library = rng.below(@libraries.size)
      base = bases[rng.below(bases.size)]
      @plain.map(number, library, base) catch expected {
        expect @real.map(id, @libraries[library], base) fails fixups.MapError(e) and e == expected
        return
      }

      @real.map(id, @libraries[library], base)
    }
    :read => expect outcome(() => codec.hex(@real.read(id, address, size)))
      == outcome(() => codec.hex(@plain.read(number, address, size)))
    :read_pointer => expect outcome(() => @real.read_pointer(id, address))
      == outcome(() => @plain.read(number, address, 8).load_le64(0))
    :write => {
      bytes = rng.bytes(size)
      @plain.write(number, address, bytes) catch expected {
        expect @real.write(id, address, bytes) fails fixups.Fault(e) and e == expected
        return
      }

      @real.write(id, address, bytes)
    }
    :drop_page => expect outcome(() => @real.drop_page(id, address))
      == outcome(() => @plain.drop_page(number, address))
    :drop_all => {
      @real.drop_fixed_pages()
      @plain.drop_fixed_pages()
    }
    :exit => {
      expect @real.exit(id) == @plain.exit(number)
      expect @real.read_pointer(id, address) fails :no_such_process
      if rng.chance(0.8) { @processes[@current] = (@real.spawn("app"), @plain.spawn()) }
    }
    :switch => @current = rng.below(@processes.size)
    :jump => @near =
      bases[rng.below(bases.size)] +% u64(rng.below([40, 40, 260, 1 << 14, 1 << 18][rng.below(5)]))
  }
}

fn compare(seed: Int, page_sizes: [Int], step_count: Int) {
  var rng = random.new(seed)
  var pair = new_pair(page_sizes, edit rng)
  for _ in 0..step_count {
    step = if rng.chance(0.3) {
      Step.all[rng.below(Step.all.size)]
    } else {
      mix[rng.below(mix.size)]
    }

    pair.take_step(step, edit rng)
    expect pair.real.usage() == pair.plain.usage()
  }
}

test "the pager answers as a plain one does" (seed: Int) { compare(seed, [16, 8, 64], 400) }

test "and it does with real page sizes, over a long run" {
  compare(each(0..4), [64, 4096, 65_536], 10_000)
}
