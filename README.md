# fixups
A pager that adjusts a program's stored pointers only when their page is first touched.

A library can land at any address, so its pointers need adjusting, and doing them all at load time makes a large application slow to start. In this package's simulated images, each pointer's slot holds its target and the distance to the next slot in its page. So the index only needs two bytes a page, and any page can be fixed by itself, dropped, and fixed again.

## Using it
Add the package with `stet add PATH_TO_THIS_FOLDER local/fixups`.

```stet
import local/fixups { Image, Pager, Pointer }

fn main() {
  // Three pages. The eight bytes at offset 4096 point to offset 16.
  contents = List.filled(3 * 4096, u8(0))
  image = Image.build(contents, [Pointer { offset: 4096, target: 16 }])

  var pager = Pager.new()
  library = pager.add_library("libui", image)
  for (name, base) in [("editor", u64(0x10000)), ("viewer", 0x10000), ("helper", 0x70000)] {
    process = pager.spawn(name)
    pager.map(process, library, base)  // This touches no page.
    pointer = pager.read_pointer(process, base + 4096)  // This fixes one, unless it's shared.
    Console.print("{name} sees 0x{pointer.hex(1)}")
  }

  Console.print("{pager.report()}")
}
```
```text
editor sees 0x10010
viewer sees 0x10010
helper sees 0x70010
libui: 3 pages, taking 4 in all (9 without sharing)
  at 0x10000: editor, viewer
  at 0x70000: helper
  page 0  1 copy    shareable at any address
  page 1  2 copies  shareable at the same address
  page 2  1 copy    shareable at any address
```

demo/main.stet goes on to writes, dropped pages and a damaged image. To run it, use `stet build demo/main.stet -o tmp/demo && tmp/demo`.

| Call | What it does |
|-|-|
| `Image.build(contents, pointers, page_size)` | Threads the chains. The page size is a power of two from 8 to 65,536, or 4,096 if it's left out. |
| `image.bytes`, `Image.open(bytes)` | Give an image as a file's bytes, and read it back without touching a page. |
| `image.verify()` | Checks every chain. Without it, a bad chain is only rejected when its page is touched. |
| `image.load(base)`, `image.fixed_page(page, base)` | Fix the whole image, or one page, with no pager. |
| `pager.add_library(name, image)` | Makes an image available to processes. |
| `pager.spawn(name)`, `pager.exit(process)` | Start and end a process. |
| `pager.map(process, library, base)` | Puts a library at any free address. |
| `pager.read(process, address, size)`, `pager.read_pointer(process, address)` | Read memory, and fix pages as they're needed. |
| `pager.write(process, address, bytes)` | Writes all of the bytes or none, to private copies of their pages. |
| `pager.drop_page(process, address)`, `pager.drop_fixed_pages()` | Free pages that can be fixed again. Private pages stay. |
| `pager.usage()` | Counts the fixed and private pages in memory. A page without pointers is read straight from its image. |
| `pager.report()` | Says which pages stayed shareable. Print it, or ask one of its `libraries` for the `groups(run)` that share each of its `runs`. |

The format is described at the top of src/image.stet and src/chain.stet. It has no checksum, so damage that leaves a valid chain isn't noticed.

## Speed
These times are from one core of a noisy virtual machine. Both benchmarks are built like the demo.

bench/day/main.stet runs a day of 40 launches of an application with 600 libraries, 500 MiB of pages and 10 million pointers. It takes 2.2 s, and peaks at 890 MB, nearly all of which is the images and the pages in use.

| | Time |
|-|-|
| Making up the input | 0.2 s |
| Building and opening the images | 0.16 s |
| Mapping them in 120 processes | 8 ms |
| Touching 2 million pages, fixing 700,000 of them and reading 58 million pointers | 1.85 s, mostly waiting for memory |
| Exits and drops | 17 ms |
| Four reports | 14 ms |

bench/main.stet compares two ways to start such an application once. It needs about 3 GB of memory.

| | Time |
|-|-|
| Copying and fixing everything at load time | 110 to 220 ms, mostly to get fresh memory |
| Mapping every library | under 0.1 ms |
| Then touching one page in 21 | 2 to 3 ms |
| Fixing one 4 KiB page, with 320 pointers on average | about 1 µs |
| Reading another pointer from the page that was last touched | 2 to 6 ns |

Building an image of 2 MiB or more copies it, so that briefly takes twice its size. The pager keeps a freed page's memory for another of the same size. It gives back that of fixed pages once none is left, as after `drop_fixed_pages`, and likewise that of private pages.

## What's proved
- Fixing one page by itself, as `fixed_page` and the pager do, gives the same bytes as fixing it at load time, whatever its memory held before.
- Fixing a page turns each slot of its chain into the base plus its target, and changes no other byte.
- A page is refused exactly when its chain leaves the page, overlaps itself or points outside the image. `verify` fails exactly when some page would be refused.
- No input makes building, opening, verifying or loading an image panic, short of running out of memory, and following a chain always ends.

## What's only tested
- That a page still has those bytes whatever else is touched or dropped, and that no part of a refused page is kept. Both depend on two pages never being given the same memory. They're stated as `tested` claims, in proved.stet and src/placement.stet.
- That `build` threads the pointers that it's given, and that a page and its index entry are read from the right place in the file. Images are compared with those of a plain builder and with a classic loader that has a list of pointers, and damaged ones with a plain reader.
- That the pager takes each address to the right page of the right library and base. So it's only tested that processes share a page only if its bytes would be the same, that writes stay private and are never dropped, and that the report is true. Interleaved processes are compared with a model in which each has all of its memory to itself, and with a plain pager that looks up every byte afresh.
- That starting a process fixes no page.

A page number that's passed to an Image is checked at run time, as is the base in `fixed_page`, and a bad one panics.
