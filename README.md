# fixups
A pager that adjusts a program's stored pointers only when their page is first touched.

A library can land at any address, so its pointers need adjusting, and doing them all at load time makes a large application slow to start. In this package's simulated images, each pointer's slot holds its target and the distance to the next slot in its page. So the index only needs two bytes a page, and any page can be fixed by itself, dropped, and fixed again. A slot can also import a name that another library exports.

## Using it
Add the package with `stet add PATH_TO_THIS_FOLDER local/fixups`.

```stet
import local/fixups { Image, Pager, Pointer }

fn main() {
  // Three pages. The eight bytes at offset 4096 point to offset 16.
  contents = List.filled(3 * 4096, u8(0))
  image = Image.build(contents, [Pointer { offset: 4096, target: 16 }])

  var pager = Pager.new()
  library = pager.add_library("libui", image)
  for (name, base) in [("editor", u64(0x10000)), ("viewer", 0x10000), ("helper", 0x70000)] {
    process = pager.spawn(name)
    pager.map(process, library, base)  // This touches no page.
    pointer = pager.read_pointer(process, base + 4096)  // This fixes one, unless it's shared.
    Console.print("{name} sees 0x{pointer.hex(1)}")
  }

  Console.print("{pager.report()}")
}
```
```text
editor sees 0x10010
viewer sees 0x10010
helper sees 0x70010
libui: 3 pages, taking 4 in all (9 without sharing)
  at 0x10000: editor, viewer
  at 0x70000: helper
  page 0  1 copy    shareable at any address
  page 1  2 copies  shareable at the same address
  page 2  1 copy    shareable at any address
```

demo/main.stet goes on to writes, dropped pages and a damaged image. To run it, use `stet build demo/main.stet -o tmp/demo && tmp/demo`.

### Imports
A library exports names, and an import is a slot that points to one. Its supplier is the earliest mapping in the process that exports the name. Until there is one, the page is refused.

```stet
import local/fixups { Export, Image, Import, Pager }

fn main() {
  page = List.filled(4096, u8(0))
  exporter = Image.build(page, [], exports: [Export { name: "alloc", offset: 16 }])
  importer = Image.build(page, [], imports: [Import { offset: 0, name: "alloc" }])

  var pager = Pager.new()
  libbase = pager.add_library("libbase", exporter)
  libui = pager.add_library("libui", importer)
  for (name, base) in [("editor", u64(0x50000)), ("viewer", 0x50000), ("tester", 0x60000)] {
    process = pager.spawn(name)
    pager.map(process, libui, 0x10000)
    pager.map(process, libbase, base)
    Console.print("{name} sees 0x{pager.read_pointer(process, 0x10000).hex(1)}")
  }

  Console.print("{pager.report().libraries[1]}")
}
```
```text
editor sees 0x50010
viewer sees 0x50010
tester sees 0x60010
libui: 1 page, taking 2 in all (3 without sharing)
  at 0x10000: editor, viewer, tester
  page 0  2 copies  shareable at the same address with the same imports, split by libbase
```

### Unloading
`pager.unmap(process, library, base)` takes one mapping away, and its addresses can be used again at once. It frees that mapping's private pages, and each fixed page that no remaining mapping matches. The library stays in the pager, and mapping it again starts afresh.

Each name that the mapping supplied passes to the earliest remaining mapping that exports it, or else goes missing, and the process's imports follow. Those in a private page can't, since an unmap never changes one. So if such an import still holds its supplier's address, and that would move or go missing, the unmap fails with `still_imported`. Overwrite the import, or unmap its library, and try again.

Any other value in that slot is the process's own. It stops nothing, no map or unmap changes it, and its page can still be read and written while the name is missing. `missing_imports` goes by an image's names, so it lists that one too.

Two things can surprise a host:
- **A reloaded plug-in doesn't take its names back from a fallback.** If another mapping exports them too, they pass to it at the unmap, and stay there, since it's now the earlier.
- **A page that its process hasn't written to is refused whole while one of its imports is missing,** plain data included. To go on using it, overwrite the import before the unmap.

### Calls
| Call | What it does |
|-|-|
| `Image.build(contents, pointers, page_size, exports, imports)` | Threads the chains. The last two may be left out. The page size is a power of two from 8 to 65,536, or 4,096 if it's left out. |
| `image.bytes`, `Image.open(bytes)` | Give an image as a file's bytes, and read it back without touching a page. |
| `image.verify()` | Checks every chain. Without it, a bad chain is only rejected when its page is touched. |
| `image.load(base, addresses)`, `image.fixed_page(page, base, addresses)` | Fix the whole image, or one page, with no pager. `addresses` is a Map from names, and may be left out. They fail with `MissingName` if it lacks one that they need. |
| `pager.add_library(name, image)` | Makes an image available to processes. |
| `pager.spawn(name)`, `pager.exit(process)` | Start and end a process. |
| `pager.map(process, library, base)` | Puts a library at any free address. |
| `pager.unmap(process, library, base)` | Takes it away again, without touching a page. It fails with `no_such_process`, `not_mapped` or `still_imported`, and then changes nothing. |
| `pager.missing_imports(process)` | Lists each library and name that has no supplier, without touching a page. |
| `pager.read(process, address, size)`, `pager.read_pointer(process, address)` | Read memory, and fix pages as they're needed. |
| `pager.write(process, address, bytes)` | Writes all of the bytes or none, to private copies of their pages. |
| `pager.drop_page(process, address)`, `pager.drop_fixed_pages()` | Free pages that can be fixed again. Private pages stay. |
| `pager.usage()` | Counts the fixed and private pages in memory. A page without pointers is read straight from its image. |
| `pager.report()` | Says which pages stayed shareable. Print it, or ask one of its `libraries` for the `groups(run)` that share each of its `runs`. |

The format is described at the top of src/image.stet, src/chain.stet and src/symbols.stet. It has no checksum, so damage that leaves a valid chain isn't noticed, even by `verify`. One flipped bit can cut a chain short, and the pointers that it lost are then never fixed.

## Speed
These times are from one core of a noisy virtual machine. The benchmarks are built like the demo.

bench/day/main.stet runs a day of 40 launches of an application with 600 libraries, 500 MiB of pages and 10 million pointers. It takes 2.2 s, and peaks at 890 MB, nearly all of which is the images and the pages in use.

| | Time |
|-|-|
| Making up the input | 0.2 s |
| Building and opening the images | 0.16 s |
| Mapping them in 120 processes | 8 ms |
| Touching 2 million pages, fixing 700,000 of them and reading 58 million pointers | 1.85 s, mostly waiting for memory |
| Exits and drops | 30 ms |
| Four reports | 14 ms |

bench/main.stet compares two ways to start such an application once. It needs about 3 GB of memory.

| | Time |
|-|-|
| Copying and fixing everything at load time | 110 to 220 ms, mostly to get fresh memory |
| Mapping every library | under 0.1 ms |
| Then touching one page in 21 | 2 to 3 ms |
| Fixing one 4 KiB page, with 320 pointers on average | about 1 µs |
| Reading another pointer from the page that was last touched | 2 to 6 ns |

bench/imports/main.stet has 600 libraries that export 1.2 million names and import as many, 512 to a page, in 12 processes. It peaks at 490 MB.

| | Time |
|-|-|
| Building, opening and adding the libraries | 1 s |
| Mapping them in every process | 1 ms |
| A process's first touch of a page, which looks up its 512 names | 130 µs |
| Each later touch | 60 ns |
| Listing one process's missing imports | 0.3 s |
| A report | 0.35 s |
| Loading, writing to and unloading a plug-in with 2,048 exports | 1.2 ms |
| Unmapping one process's 600 libraries, while the rest still import from each | 0.45 s |
| All the exits | 0.2 s |

bench/costs/main.stet has many processes, and many libraries with the same names. Processes are *twins* if they have the same libraries with exports, in the same order and at the same bases.

| | Time |
|-|-|
| A report on 1,000 processes and a 16 MiB library full of imports, where one has moved the supplier | 70 ms |
| The same, where all have moved a supplier | 1 s |
| A report on 1,000 processes with those 600 libraries, where one has moved some | 0.5 s |
| Ending 120 twins with those libraries, in any order | 40 to 120 ms |
| A report on 120 twins, with or without 512 names that every library exports | 15 ms |
| Adding, loading and unloading a rebuild of a plug-in with 2,048 names, whether it's the first or the 2,000th | 0.3 to 0.9 ms |

A copy of a page with imports also takes 16 bytes for each of them.

Building an image of 2 MiB or more copies it, so that briefly takes twice its size.

Pages are cut from slabs of 256 KiB, with separate slabs for private pages, fixed ones, and fixed ones with imports. A slab is freed as soon as an unmap, an exit or a drop frees its last page, and until then its free pages are kept for others of their size. Stet's allocator gives all but about 25 MB of that back to the system. In bench/memory/main.stet, unloading a plug-in takes the program from 850 MB to 58 MB, where it began at 34 MB. There are two limits:
- **Scattered pages keep memory from going back,** since a page is never moved. Each that's still in use keeps its slab, and Stet's allocator may keep about 1 MB around that. If 12 such pages were made while that plug-in was in use, 10 MB more stays. With one for every 256 of the plug-in's, half of the memory stays, and with one for every 64, all of it does. `drop_fixed_pages` frees the fixed ones among them.
- In a program that uses Stet's tasks or timers, the runtime keeps freed memory for a second or two, and only returns it while the program waits.

These costs only show at extreme sizes:
- At each base, a library has a table of 8 bytes a page, from its lowest fixed page to its end, which `usage()` doesn't count. Fixing the first page of a 256 MiB library at 2,000 bases takes 1 s and 1 GB. Its last page takes 3 ms.
- `map` moves 16 bytes for each of the process's mappings at a higher address. Making 50,000 from the top down takes 0.3 s, and 200,000 take 8 s.
- `unmap` takes a few steps for each of the process's mappings. Unmapping all of 50,000 takes 2 to 5 s, or 34 s if they're all different libraries with exports.
- If `unmap` changes a name's address, it looks through the process's copies with imports, and reads the chains of its private pages in libraries that have imports. With 10,000 private pages full of imports, that takes 45 ms.
- Before `exit` or `unmap` frees a copy with imports, it tries each other user at that base. If 10,000 processes have four such pages at one base, all with different addresses, ending them all takes 6 s.
- If a copy's next user isn't a twin of its last, the page's names are looked up again. Ending 120 processes that each have those 600 libraries and a plug-in of their own takes 0.4 s oldest first, and about 2.5 s in other orders.
- A report looks up each library's imported names for each of its users at a base, apart from twins. With 1.2 million names, that's 55 ms for each process that's like no other, so about a minute for 1,000.
- If a library is the fifth or later to export some names, `map` takes a step for each library that was the first to export one of them. With 20,000 such names scattered among 600 libraries, a launch takes 1 ms. At worst, looking one up takes two steps for each library that exports it.

## What's proved
These hold for every input. The laws about several calls are in proved.stet, and src/memory.stet says what a process should see.

**Images**
- Building an image, opening its bytes and loading it gives the base plus the target at each listed pointer, its name's address at each import, the contents everywhere else, and zeros as padding. It loads exactly when it fits and each import has an address, and it keeps its exports. The lists may be in any order.
- `build` fails exactly when the page size is bad, a pointer or an import is out of range, split between pages or overlaps another, or an export is out of range or repeated. The one exception is an image of nearly 256 TiB with imports, which may be refused too.
- Fixing a page turns each slot of its chain into the base plus its target, or its name's address, and changes no other byte. `fixed_page` and `load` give the same bytes. These claims read the page and its two-byte index entry from the file's bytes, and not through the code's helpers.
- A page is refused exactly when its chain leaves the page, overlaps itself or has a slot that stands for neither a place in the image nor a name, or when one of its own imports has no address. `verify` fails exactly when some page's chain is bad.
- No input makes building, opening, verifying or loading an image panic, short of running out of memory, and following a chain always ends.

**The pager**
- Each byte that a process reads is the one that it last wrote there since it mapped that library. If it wrote none, it's the one that `load` gives at that base, with the addresses that the process now has for the names. That holds whatever it and other processes have mapped, unmapped, touched, written or dropped, and with any mix of page sizes. So nobody sees another's addresses or writes, and no drop loses a write.
- Once a process can read a byte, only its own writes and unmaps change it.
- A name's supplier is the earliest of the process's remaining mappings that exports it, and its address is that base plus the export's offset. With no supplier, it's missing. Only a process's own `map` and `unmap` change its names.
- A read or a write fails exactly when its process has ended, or one of its bytes is unmapped or in a refused page. A write that fails changes nothing that anyone can see, and one that succeeds changes just its own bytes.
- `map` fails exactly when the process has ended, the library doesn't fit, or one of its addresses is already mapped. `spawn` and `map` bring no page into memory.
- `unmap` removes just the latest mapping of that library at that base. The other mappings keep their writes, and no other process sees a change.
- `unmap` fails exactly when the process has ended, it has no such mapping, or an import in a private page of another of its mappings holds its supplier's address, and that would move or go missing. Then it changes nothing. So clearing those imports always lets a library go.
- A page is loaded with its supplier's address in each import. If one in a private page holds that before an unmap, it still does afterward, and no byte of that page has changed.
- Every fixed page in memory has the right bytes for its library, its base and its imports' addresses, and there's only one copy for those. No part of a refused page is kept.
- No memory for pages leaks. Two pages never have the same memory, a page is only kept while a running process has it mapped with the same addresses for its imports, a freed page's memory is used for the next of its size and kind, and a slab is emptied once none of its pages is in use.
- `drop_page` fails exactly when its process has ended or its address is unmapped, and otherwise frees the one shared copy that the process would use there, if that's in memory. `drop_fixed_pages` frees them all.
- No image or address makes a read, a write, a drop, `map`, `unmap`, `missing_imports` or `exit` panic, short of running out of memory or overflowing a count, and reads and writes always end.

**The report**
- A library's users are just the processes that have it mapped, in order of base. Its runs cover each page once, and say rightly whether it has pointers, whether it has imports in a good chain, and who has a private copy of it.
- Users that the report lets share a page see the same bytes in it. If two users have the same base, and neither has written to a page with a good chain, it lets them share that page exactly when each of its imports has the same address for both, or is missing for both.
- `groups` puts each writer alone. If imports split the run, it divides the other users as its `split_groups` says. Otherwise it divides them by base if the run has pointers, and keeps them together if it hasn't.

The proofs stop at Stet's compiler and standard library, whose claims they assume. They say nothing about time, or about when freed memory goes back to the system.

## What's only tested
- The report's `copies`, `pages_needed` and `split_by`, its text, that its runs are as long as they can be and list no writer twice, that a split run's groups have no writer and nobody twice, and that making it doesn't panic. Interleaved processes are compared with a model in which each has all of its memory to itself. That has mixed page sizes and library sizes, addresses up to the top of memory, and a broken chain. With imports, the report is compared with a plain one that's worked out a page at a time.
- What `missing_imports` lists, and in what order.
- That `map` records an empty library that supplies no name, so that `unmap` and the report can find it.
- Which failure a call gives, and what it holds, such as the pointer at fault or the missing name. Images are compared with those of a plain builder, and the pager with a plain one that looks up every byte afresh.
- That a read or a write fixes only the pages that it touches, and that a write makes just those private, even if no byte changes. That an exit or an unmap keeps every copy that a remaining mapping matches, and that an unmap fixes no page. The plain pager has to have the same `usage()` after each call.
- That `open` refuses a file that isn't an image or has malformed names, and why. It's proved to give back any image from its bytes.
- That the optimized build, with its vector code, gives the same answers. test/day.sh runs a full day of launches, and test/imports.sh checks 1.2 million imports in each of 12 processes, and then unloads libraries.
- That an emptied slab's memory goes back to the system, in test/memory.sh.
- That reports, exits and common names stay quick at full size, in test/costs.sh.

## What's checked at run time
These are a caller's mistakes, and panic: a page number that an Image doesn't have, a base that doesn't fit in `fixed_page`, a library id that the pager doesn't have in `map`, and a run whose writers or groups aren't among the users, in `groups` or when a report is printed. An id from another pager isn't always noticed (NOTES.md).
