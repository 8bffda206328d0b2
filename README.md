# fixups
This Stet package is a pager that adjusts a program's stored pointers only when their page is first touched.

A library can land at any address, so its pointers need adjusting, and doing them all at load time makes a large application slow to start. This package builds simulated libraries whose pages can each be adjusted on demand, dropped, and adjusted again. You map them into simulated processes, and a report shows which pages those processes can still share.

## How it works
- An **image** is a library as it's stored. Each of its pointers has a **slot** of eight bytes, which holds the pointer's target and the distance to the next slot in the same page. Those slots make the page's **chain**, so an index only needs two bytes a page, to say where each chain starts.
- A **mapping** puts a library in a process, and its **base** is the address of the library's first byte there.
- To **fix** a page is to follow its chain, and replace each slot with the base plus the target. Processes share a fixed page only if its bytes would be the same for them.
- A process that writes to a page gets a **private page**, even if no byte changes. That's its own copy, which lasts as long as the mapping.

## Using it
Add the package to your project with `stet add PATH_TO_THIS_FOLDER local/fixups`. Then put this program in src/main.stet, and run it with `stet run src/main.stet`.

```stet
import local/fixups { Image, Pager, Pointer }

fn main() {
  // Three pages. The eight bytes at offset 4096 point to offset 16.
  contents = List.filled(3 * 4096, u8(0))
  image = Image.build(contents, [Pointer { offset: 4096, target: 16 }])

  var pager = Pager.new()
  library = pager.add_library("libui", image)
  for (name, base) in [("editor", u64(0x10000)), ("viewer", 0x10000), ("helper", 0x70000)] {
    process = pager.spawn(name)
    pager.map(process, library, base)  // This touches no page.
    pointer = pager.read_pointer(process, base + 4096)  // This fixes one, unless it's shared.
    Console.print("{name} sees 0x{pointer.hex(1)}")
  }

  Console.print("{pager.report()}")
}
```
```text
editor sees 0x10010
viewer sees 0x10010
helper sees 0x70010
libui: 3 pages, taking 4 in all (9 without sharing)
  at 0x10000: editor, viewer
  at 0x70000: helper
  page 0  1 copy    shareable at any address
  page 1  2 copies  shareable at the same address
  page 2  1 copy    shareable at any address
```

In the report, a **user** is one process's mapping of the library, and a **run** is a stretch of neighboring pages that are shared in the same way. It lists the users at each base, and then has a row for each run.

demo/main.stet goes on to writes, dropped pages and a damaged image. You can run it from this folder with `stet run demo/main.stet`.

### Imports
A library can export names, and an **import** is a slot that points to one. The name's **supplier** is the earliest mapping in the process that exports it. Until there is one, the import's page is refused, so reading or writing it fails.

```stet
import local/fixups { Export, Image, Import, Pager }

fn main() {
  page = List.filled(4096, u8(0))
  exporter = Image.build(page, [], exports: [Export { name: "alloc", offset: 16 }])
  importer = Image.build(page, [], imports: [Import { offset: 0, name: "alloc" }])

  var pager = Pager.new()
  libbase = pager.add_library("libbase", exporter)
  libui = pager.add_library("libui", importer)
  for (name, base) in [("editor", u64(0x50000)), ("viewer", 0x50000), ("tester", 0x60000)] {
    process = pager.spawn(name)
    pager.map(process, libui, 0x10000)
    pager.map(process, libbase, base)
    Console.print("{name} sees 0x{pager.read_pointer(process, 0x10000).hex(1)}")
  }

  Console.print("{pager.report().libraries[1]}")
}
```
```text
editor sees 0x50010
viewer sees 0x50010
tester sees 0x60010
libui: 1 page, taking 2 in all (3 without sharing)
  at 0x10000: editor, viewer, tester
  page 0  2 copies  shareable at the same address with the same imports, split by libbase
```

### Unloading
`pager.unmap(process, library, base)` takes one mapping away. It frees that mapping's private pages, and each fixed page that no remaining mapping could use. The library stays in the pager, and mapping it again starts afresh, without the old writes.

Each name that the mapping supplied passes to the earliest remaining mapping that exports it, or else goes missing, and the process's imports follow. Those in a private page can't, since an unmap never changes one. So if such an import still holds its supplier's address, and that would move or go missing, the unmap fails with `still_imported`. Overwrite the import with any other value, or unmap its library, and try again.

Two things can surprise a program that unloads a plug-in:
- **A reloaded plug-in doesn't take its names back from a fallback.** If another mapping exports them too, they pass to it at the unmap, and stay there, since it's now the earlier.
- **A page that its process hasn't written to is refused whole while one of its imports is missing,** plain data included. To go on using it, overwrite the import before the unmap.

### Calls
| Call | What it does |
|-|-|
| `Image.build(contents, pointers, page_size, exports, imports)` | It makes an image. The last three may be left out. The page size is a power of two from 8 to 65,536, or 4,096 by default. |
| `image.bytes`, `Image.open(bytes)` | They give an image as a file's bytes, and read it back without checking its chains. |
| `image.verify()` | It checks every chain. Otherwise a bad one is only rejected when its page is touched. |
| `image.load(base, addresses)`, `image.fixed_page(page, base, addresses)` | They fix the whole image, or one page, with no pager. `addresses` is a Map from imported names, if there are any. |
| `pager.add_library(name, image)` | It makes an image available to processes. |
| `pager.spawn(name)`, `pager.exit(process)` | They start and end a process. |
| `pager.map(process, library, base)`, `pager.unmap(process, library, base)` | They put a library at any free address, and take it away, without touching a page. |
| `pager.missing_imports(process)` | It lists each library and name that has no supplier, even if the import has been overwritten. |
| `pager.read(process, address, size)`, `pager.read_pointer(process, address)` | They read memory, and fix pages as they're needed. |
| `pager.write(process, address, bytes)` | It writes all of the bytes or none. |
| `pager.drop_page(process, address)`, `pager.drop_fixed_pages()` | They free pages that can be fixed again. Private pages stay. |
| `pager.usage()` | It counts the fixed and private pages in memory. A page without pointers is read straight from its image. |
| `pager.report()` | It says which pages stayed shareable. Print it, or ask one of its `libraries` for the `groups(run)` of users that share each of its `runs`. |

## What's proved
`stet prove` shows that these hold for every input. The laws about several calls are in proved.stet, and the other claims are on the functions and types that they describe. The proofs trust Stet's compiler and standard library, and say nothing about time.

**Images**
- Building an image, opening its bytes and loading it gives the base plus the target at each pointer, its name's address at each import, and the contents everywhere else. It loads exactly when it fits and each import has an address.
- `build` fails exactly when the page size is bad, a pointer or an import is out of range, split between pages or overlaps another, or an export is out of range or repeated. An image of nearly 256 TiB with imports may be refused too.
- A page is refused exactly when its chain leaves the page, overlaps itself or points to neither a place in the image nor a name, or when one of its imports has no address. `verify` fails exactly when some chain is bad.
- No input makes building, opening, verifying or loading an image panic, short of running out of memory, and following a chain always ends.

**The pager**
- Each byte that a process reads is the one that it last wrote there since it mapped that library. If it wrote none, it's the one that `load` gives at that base, with the addresses that the process's names have now, or had when the page became private. So nobody sees another's addresses or writes, and no drop loses a write.
- Once a process can read a byte, only its own writes and unmaps change it.
- A name's supplier is the earliest of the process's remaining mappings that exports it, and a page is fixed with the supplier's address in each import.
- A read or a write fails exactly when its process has ended, or one of its bytes is unmapped or in a refused page. A write that fails changes no byte.
- `map` fails exactly when the process has ended, the library doesn't fit, or one of its addresses is already mapped. `spawn` and `map` bring no page into memory.
- `unmap` fails exactly when the process has ended, it has no such mapping, or a private page's import is in the way, as described above. Then it changes nothing. Otherwise it removes just that mapping, and changes no private page that stays and nothing that another process sees.
- No memory for pages leaks. A page is only kept while a running process has a mapping that matches it, and each fixed page has only one copy for its library, its base and its imports' addresses.
- `drop_page` frees the one shared copy that the process would use at that address, if it's in memory, and `drop_fixed_pages` frees them all.
- No image or address makes a read, a write, a drop, `map`, `unmap`, `missing_imports` or `exit` panic, short of running out of memory or overflowing a count. Reads and writes always end.

**The report**
- A library's users are just its mappings. Its runs cover each page once, and say rightly whether it has pointers, whether it has imports in a good chain, and who has a private copy.
- Users that the report lets share a page see the same bytes in it. If two at one base haven't written to a page with a good chain, it lets them share exactly when each of its imports has the same address for both, or is missing for both.
- `groups` puts each writer alone, and divides the other users as the run says.

## What's only tested
`stet test --scripts` compares the package with a slow, plain builder and pager, and runs large workloads through the optimized build. These things rest on tests alone:
- The report's `copies`, `pages_needed`, `split_by` and text are right, its runs are as long as they can be, nobody is in a run's groups twice, and making it doesn't panic.
- `missing_imports` lists the right names, in order.
- A call that fails gives the right reason, and `open` refuses a malformed file.
- A read or a write fixes only the pages that it touches, and a write makes just those private. An unmap fixes none, and an exit or an unmap keeps every copy that a remaining mapping matches.
- `map` records an empty library that supplies no name, so that `unmap` and the report can find it.
- The optimized build gives the same answers, stays quick at full size, and gives an unloaded plug-in's memory back to the system.

A caller's mistakes are checked at run time, and panic. Those are a page number that an image doesn't have, a base that doesn't fit in `fixed_page`, an unknown library id in `map`, and a run whose writers or groups aren't among the report's users. An id from another pager isn't always noticed.

## Speed and limits
Fixing an application of 500 MiB and 10 million pointers at load time takes 110 to 220 ms. Mapping it takes about 0.1 ms instead, and then each page takes about 1 µs to fix. [bench/README.md](bench/README.md) has more times.

**An image has no checksum,** so damage that leaves a valid chain or a valid name isn't noticed, even by `verify`. One flipped bit can cut a chain short, and the pointers that it lost are then never fixed.

**Freed memory doesn't always go back to the system.** Pages are cut from slabs of 256 KiB, and a slab is freed with its last page. Stet's allocator then gives all but about 25 MB back, with two exceptions:
- A page is never moved, so each that's still in use keeps its slab, and perhaps 1 MB around that. If one page in 64 stays, so does all of the memory. `drop_fixed_pages` frees the fixed ones among them.
- In a program that uses Stet's tasks or timers, the runtime keeps freed memory for a second or two, and only returns it while the program waits.

**Some costs only show at extreme sizes.** Here, processes are **twins** if they have the same libraries with exports, in the same order and at the same bases.
- Building an image of 2 MiB or more briefly takes twice its size, and a fixed page takes 16 more bytes for each of its imports.
- At each base, a library has a table of 8 bytes a page, from its lowest fixed page to its end, which `usage()` doesn't count. Fixing the first page of a 256 MiB library at 2,000 bases takes 1 s and 1 GB.
- `map` and `unmap` slow down as a process gains mappings. Making 50,000 from the top down takes 0.3 s, and 200,000 take 8 s. Unmapping 50,000 takes 2 to 5 s, or 34 s if they're all different libraries with exports.
- An `unmap` that changes a name's address looks through the process's pages with imports. With 10,000 private ones, that takes 45 ms.
- Before `exit` or `unmap` frees a page with imports, it tries each other user at that base. Ending 10,000 processes that all differ on four such pages takes 6 s. Ending 120 that aren't twins, with 1.2 million imports, takes 0.4 to 2.5 s.
- A report looks up a library's imported names for each user at a base, apart from twins. With 1.2 million names, that's about a minute for 1,000 processes that all differ.
- Names that five or more libraries export slow `map` a little. With 20,000 of them scattered among 600 libraries, a launch takes 1 ms. At worst, looking one up takes two steps for each library that exports it.

## Working on it
Start at src/pager.stet. The file format is described at the top of src/image.stet, src/chain.stet and src/symbols.stet, and NOTES.md has the rules that a change has to keep.
