// Checks that the memory of an unloaded plug-in has gone back to the system.
//
// This isn't part of bench/costs, whose clock brings in Stet's tasks. A program with those keeps
// freed memory for a second or two.
import fixups { Image, Pager, Pointer, Usage }
import io

const page_size = 4096
const page_count = 8192
const megabyte = 1_000_000

fn main() {
  var pager = Pager.new()
  libplug = pager.add_library("libplug", with_pointers(page_count))
  libown = pager.add_library("libown", with_pointers(1))
  processes = List.filled_by(12, _ => pager.spawn("app"))
  pager.map(processes[0], libown, 0)
  pager.write(processes[0], 100, [7])
  _ = resident("at first")
  for number, process in processes {
    pager.map(process, libplug, base_of(number))
    for page in 0..page_count {
      pager.write(process, base_of(number) + u64(page * page_size + 100), [1])
    }
  }

  if pager.usage() != (Usage { fixed_pages: 98_305, private_pages: 98_305 }) {
    panic("wrong counts")
  }

  _ = resident("with the plug-in in use")
  for number, process in processes { pager.unmap(process, libplug, base_of(number)) }
  if pager.usage() != (Usage { fixed_pages: 1, private_pages: 1 }) { panic("wrong counts") }
  _ = resident("once it's unmapped")
  pager.drop_fixed_pages()
  if resident("once fixed pages are dropped") >= 100 * megabyte {
    panic("that should be under 100 MB")
  }

  if pager.read(processes[0], 100, 1) != [7] { panic("a write has been lost") }
}

fn base_of(process: Int) -> u64 { u64((process + 1) << 32) }

fn with_pointers(count: Int) -> Image {
  pointers = List.filled_by(count, page => Pointer { offset: page * page_size, target: 0 })
  Image.build(List.filled(count * page_size, u8(0)), pointers)
}

// This asks Linux, since the runtime's own figure is only a sample.
fn resident(label: Str) -> Int {
  status = io.read("/proc/self/status").utf8_lossy()
  line =
    status.lines().first_where(line => line.starts_with("VmRSS:")) else panic("there's no VmRSS")
  bytes = 1024 * (line.words().get(1)?.to_int() else panic("VmRSS isn't a number"))
  Log.line("{bytes / megabyte} MB: {label}")
  bytes
}
