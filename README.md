# fixups
A pager that adjusts a program's stored pointers only when their page is first touched.

A library can land at any address, so its pointers need adjusting, and doing them all at load time makes a large application slow to start. In this package's simulated images, each pointer's slot holds its target and the distance to the next slot in its page. So the index only needs two bytes a page, and any page can be fixed by itself, dropped, and fixed again.

## Using it
Add the package with `stet add PATH_TO_THIS_FOLDER local/fixups`.

```stet
import local/fixups { Image, Pager, Pointer }

fn main() {
  // Three pages. The eight bytes at offset 4096 point to offset 16.
  contents = List.filled(3 * 4096, u8(0))
  image = Image.build(contents, [Pointer { offset: 4096, target: 16 }])

  var pager = Pager.new()
  library = pager.add_library("libui", image)
  for (name, base) in [("editor", u64(0x10000)), ("viewer", 0x10000), ("helper", 0x70000)] {
    process = pager.spawn(name)
    pager.map(process, library, base)  // This touches no page.
    pointer = pager.read_pointer(process, base + 4096)  // This fixes one, unless it's shared.
    Console.print("{name} sees 0x{pointer.hex(1)}")
  }

  Console.print("{pager.report()}")
}
```
```text
editor sees 0x10010
viewer sees 0x10010
helper sees 0x70010
libui: 3 pages, taking 4 in all (9 without sharing)
  at 0x10000: editor, viewer
  at 0x70000: helper
  page 0  1 copy    shareable at any address
  page 1  2 copies  shareable at the same address
  page 2  1 copy    shareable at any address
```

demo/main.stet goes on to writes, dropped pages and a damaged image. To run it, use `stet build demo/main.stet -o tmp/demo && tmp/demo`.

| Call | What it does |
|-|-|
| `Image.build(contents, pointers, page_size)` | Threads the chains. The page size is a power of two from 8 to 65,536, or 4,096 if it's left out. |
| `image.bytes`, `Image.open(bytes)` | Give an image as a file's bytes, and read it back without touching a page. |
| `image.verify()` | Checks every chain. Without it, a bad chain is only rejected when its page is touched. |
| `image.load(base)`, `image.fixed_page(page, base)` | Fix the whole image, or one page, with no pager. |
| `pager.add_library(name, image)` | Makes an image available to processes. |
| `pager.spawn(name)`, `pager.exit(process)` | Start and end a process. |
| `pager.map(process, library, base)` | Puts a library at any free address. |
| `pager.read(process, address, size)`, `pager.read_pointer(process, address)` | Read memory, and fix pages as they're needed. |
| `pager.write(process, address, bytes)` | Writes all of the bytes or none, to private copies of their pages. |
| `pager.drop_page(process, address)`, `pager.drop_fixed_pages()` | Free pages that can be fixed again. Private pages stay. |
| `pager.usage()` | Counts the fixed and private pages in memory. A page without pointers is read straight from its image. |
| `pager.report()` | Says which pages stayed shareable. Print it, or ask one of its `libraries` for the `groups(run)` that share each of its `runs`. |

The format is described at the top of src/image.stet and src/chain.stet. It has no checksum, so damage that leaves a valid chain isn't noticed, even by `verify`. One flipped bit can cut a chain short, and the pointers that it lost are then never fixed.

## Speed
These times are from one core of a noisy virtual machine. Both benchmarks are built like the demo.

bench/day/main.stet runs a day of 40 launches of an application with 600 libraries, 500 MiB of pages and 10 million pointers. It takes 2.2 s, and peaks at 890 MB, nearly all of which is the images and the pages in use.

| | Time |
|-|-|
| Making up the input | 0.2 s |
| Building and opening the images | 0.16 s |
| Mapping them in 120 processes | 8 ms |
| Touching 2 million pages, fixing 700,000 of them and reading 58 million pointers | 1.85 s, mostly waiting for memory |
| Exits and drops | 17 ms |
| Four reports | 14 ms |

bench/main.stet compares two ways to start such an application once. It needs about 3 GB of memory.

| | Time |
|-|-|
| Copying and fixing everything at load time | 110 to 220 ms, mostly to get fresh memory |
| Mapping every library | under 0.1 ms |
| Then touching one page in 21 | 2 to 3 ms |
| Fixing one 4 KiB page, with 320 pointers on average | about 1 µs |
| Reading another pointer from the page that was last touched | 2 to 6 ns |

Building an image of 2 MiB or more copies it, so that briefly takes twice its size. The pager keeps a freed page's memory for another of the same size. It gives back that of fixed pages once none is left, as after `drop_fixed_pages`, and likewise that of private pages.

Two costs only show at extreme sizes:
- At each base, a library has a table of 8 bytes a page, from its lowest fixed page to its end, which `usage()` doesn't count. Fixing the first page of a 256 MiB library at 2,000 bases takes 1 s and 1 GB. Its last page takes 3 ms.
- `map` moves 16 bytes for each of the process's mappings at a higher address. Making 50,000 from the top down takes 0.3 s, and 200,000 take 8 s.

## What's proved
These hold for every input. The laws about several calls are in proved.stet, and src/memory.stet says what a process should see.

**Images**
- Building an image, opening its bytes and loading it gives the base plus the target at each listed pointer, the contents everywhere else, and zeros as padding. The pointers may be in any order. `build` fails exactly when the page size is bad, or a pointer is out of range, split between pages or overlaps another.
- Fixing a page turns each slot of its chain into the base plus its target, and changes no other byte. `fixed_page` and `load` give the same bytes. These claims read the page and its two-byte index entry from the file's bytes, and not through the code's helpers.
- A page is refused exactly when its chain leaves the page, overlaps itself or points outside the image. `verify` fails exactly when some page would be refused.
- No input makes building, opening, verifying or loading an image panic, short of running out of memory, and following a chain always ends.

**The pager**
- Each byte that a process reads is the one that it last wrote there, or else the one that loading its library at its base gives. That holds whatever it and other processes have mapped, touched, written or dropped, and with any mix of page sizes. So nobody sees another's addresses or writes, and no drop loses a write.
- A read or a write fails exactly when its process has ended, or one of its bytes is unmapped or in a refused page. A write that fails changes nothing that anyone can see, and one that succeeds changes just its own bytes.
- `map` fails exactly when the process has ended, the library doesn't fit, or one of its addresses is already mapped. `spawn` and `map` bring no page into memory.
- Every fixed page in memory has the right bytes for its library and base, and all the processes that have that library there use the one copy. No part of a refused page is kept.
- No memory for pages leaks. Two pages never have the same memory, a page is only kept while a running process has it mapped, and a freed page's memory is used for the next of its size and kind. `drop_page` fails exactly when its process has ended or its address is unmapped, and otherwise frees the shared page there if that's in memory. `drop_fixed_pages` frees them all.
- No image or address makes a read, a write, a drop, `map` or `exit` panic, short of running out of memory or overflowing a count, and reads and writes always end.

**The report**
- A library's users are just the processes that have it mapped, in order of base. Its runs cover each page once, and say rightly whether it has pointers and who has a private copy of it.
- Users that the report lets share a page see the same bytes in it. `groups` puts each writer alone, and divides the others by base only if the run has pointers.

The proofs stop at Stet's compiler and standard library, whose claims they assume. They say nothing about time, or about when freed memory goes back to the system.

## What's only tested
- The report's `copies` and `pages_needed`, its text, that its runs are as long as they can be and list no writer twice, and that making it doesn't panic. Interleaved processes are compared with a model in which each has all of its memory to itself. That has mixed page sizes and library sizes, addresses up to the top of memory, and a broken chain.
- Which failure a call gives, and what it holds, such as the pointer at fault. Images are compared with those of a plain builder, and the pager with a plain one that looks up every byte afresh.
- That a read or a write fixes only the pages that it touches, and that a write makes just those private, even if no byte changes. The plain pager has to have the same `usage()` after each call.
- That `open` refuses a file that isn't an image, and why. It's proved to give back any image from its bytes.
- That the optimized build, with its vector code, gives the same answers. test/day.sh runs a full day of launches.

## What's checked at run time
These are a caller's mistakes, and panic: a page number that an Image doesn't have, a base that doesn't fit in `fixed_page`, a library id that the pager doesn't have, and a run whose writers aren't among the users, in `groups` or when a report is printed. An id from another pager isn't always noticed (NOTES.md).
