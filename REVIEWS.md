# Reviews

## 2027-01-08, at f9fd126
Two bugs. I found no wrong byte, lost write, leaked page or panic.

### Bugs
**1. Two libraries that import from each other can become impossible to unload.**

Input: each library is one page of 4,096 zeros. libhost exports alloc at 16, and imports run at 0. libplug exports run at 16, and imports alloc at 0. editor maps libhost at 0x50000 and libplug at 0x10000. It writes the byte 7 at 0x50100 and at 0x10100, as if each had set a global. Then it unmaps libplug and libhost, in either order.

Right answer: some order of unmaps unloads the plug-in. The ticket is "Unload a plug-in without ending its process", and neither of its two failures applies. NOTES.md adds `still_imported`, but promises that "unmapping the importer first clears it".

What it did: each is refused because of the other.
```text
unmap libplug: a private page of libhost still imports run from that library
unmap libhost: a private page of libplug still imports alloc from that library
```
It's the same after zeroing both imports, after `drop_fixed_pages`, and after mapping second copies of both to supply the names. The report goes on counting both, and their 2 private pages stay, until editor exits.

**2. Ending identical processes takes minutes in one order, and half a second in another.**

Input: the 600 libraries of bench/imports. N processes each map library i at `(i + 1) << 20`, so they agree on every address. The first reads all 2,400 pages, and the others read nothing. The two oldest exit, and then the rest do, newest first.

Right answer: about as long as ending them oldest first, since both free the same 2,400 pages. README.md only warns of slow exits where processes have different addresses.

What it did:

| N | Oldest first | The two oldest, then newest first |
|-|-|-|
| 12 | 0.2 s | 1.4 s |
| 120 | 0.2 s | 16 s |
| 1,000 | 0.5 s | 223 s |

### Known gaps, for the owner to decide
README.md or NOTES.md names each of these, and each could hurt a user.
- **A host that imports from its plug-in can't let go of it.** Map the libraries of bug 1, and only write eight zeros at 0x50000, as a host clears its pointer before unloading. Nothing points into libplug now, yet unmapping it fails with "libhost still imports run". The host has to be unmapped first.
- **A library's second mapping can hold its first in place.** A one-page library exports f at 16, and imports f at 0. Map it at 0x70000 and 0x80000, and write a byte at 0x80100. Unmapping the one at 0x70000 fails with `still_imported`. So loading a plug-in's new copy and then unloading the old one can fail.
- **Names that many libraries export can cost minutes,** where README.md's example is 4 ms.
  - Take bench/imports' libraries, but let all 600 export and import the same 512 names among their 2,048, as with C++ templates. With 120 identical processes, a report takes 122 s. Without the common names it takes 3.6 s.
  - Unloaded libraries count too. Add a plug-in that exports and imports 2,048 names, map it, read its four pages and unmap it, as after each rebuild. 500 rounds take 1.2 s, 2,000 take 37 s and 4,000 take 148 s, though only one version is ever mapped.

### What I tried
- The optimized build against a separate model in Python, for 1.5 million calls in 3,000 pagers, with 157,000 unmaps that succeeded. They had shuffled pointers, pages of 8 bytes to 64 KiB, flipped bits, empty and repeated libraries, rival suppliers, and bases that were unaligned or at the top of memory. Every image, read, message, `usage()`, list of missing imports and report matched. The model follows NOTES.md on `still_imported`.
- A file cut at every length, doubled, stored inside another image, and damaged at random 2 million times.
- Empty, wide and control-character names in reports, a read of 2^55 bytes, and 3 million rounds of spawn, map, write, unmap and exit.
- bench/day before and after the ticket. Its output is the same, and it's no slower.
- README.md's "What's proved", against the claims. One job there is only tested: in a scratch copy, `map` did nothing for a library with no pages and no exports, and its claims were still proved.

## 2027-01-08, a second review, at 54237e6
One more bug, which is about time. I found no wrong byte, wrong count, lost write or panic. The code is the same as in the review above, and I didn't repeat its cases.

### Bugs
**1. A report takes minutes once a single process has moved a library.**

Input: pages are 4,096 bytes of zeros. libbase has one page, and exports f0 to f511 at offsets 0 to 511. libui has 4,096 pages (16 MiB), and each imports f0 to f511 in its 512 slots. N processes map libui at 0x100000000 and libbase at 0x50000, except that the last has libbase at 0x60000. Nobody reads or writes. Call `pager.report()`.

Right answer: the report in seconds at most. Showing what one moved library does to sharing is the report's job. There are only 512 names, each with one exporter, and two ways to lay them out. README.md gives 0.6 s for a report on 1.2 million imports, and this cost isn't in its list for extreme sizes.

What it did: it gave the right answer, which for libui is the one run "pages 0-4095  2 copies", split by libbase. The optimized build took this long, on a noisy machine:

| N | All have libbase at 0x50000 | The last has it at 0x60000 |
|-|-|-|
| 12 | 10 ms | 1.6 s |
| 120 | 11 ms | 14 s |
| 1,000 | 25 ms | 125 s and 143 s, in two runs |

With only 64 imports in each page, 1,000 processes take 14 s.

### Known gaps, for the owner to decide
README.md or NOTES.md names each of these, and each could hurt a user.
- **Unloading a plug-in may give no memory back to the system.** The ticket says "No page stays in memory for a mapping that's gone". libplug is 32 MiB, with a pointer in each page. 12 processes map it at different bases, and write a byte to each page. One has also written to a one-page library with a pointer. All 12 then unmap libplug.
  - `usage()` says 1 fixed page and 1 private one, but the program's resident memory stays at 830 MB, up from 33 MB. The pager keeps it for later pages of the same size and kind.
  - It's still 830 MB 12 s after `drop_fixed_pages`, though README.md says that this gives back the fixed pages' memory, which is half of it. It falls to 55 MB once the last private page goes. If the 12 only read libplug, that call does bring 430 MB down to 44 MB.
- **Reloading a plug-in can send its host's import to another library, with no warning.** libhost imports run at 0, libplug exports it at 16, and a fallback, libstub, exports it at 64. Map them in that order, at 0x50000, 0x10000 and 0x60000, and 0x50000 reads 0x10010. Unmap libplug, and map it again at the same base. Now 0x50000 reads 0x60040, which is the stub.
- **Unloading a plug-in can make its host's own data unreadable.** Without libstub, unmapping libplug succeeds. Reading libhost's plain byte at 0x50100 then fails with "page 0 imports run, which is missing".

One oddity breaks no rule. An unrelated exit reorders the users at a base: "editor, viewer, tester" became "tester, editor, viewer" when an older process with no mappings ended. That would show in a diff of two reports.

### What I tried
All of it was from a separate project that added the package with `stet add`.
- 20,000 crowded pagers, of 50 to 349 processes each, with rival suppliers, writes, exits, unmaps and every page size. I checked the report, including 97,000 split runs, against what the processes really read. Its groups, `copies` and `pages_needed` agreed with those pointers and with `usage()`. Ending every process in a copy of the pager left no page there, and didn't change the original.
- An image of just over 4 GiB that ends at the top of memory, with 4.3 million pointers listed backward, an export at its end, and a write across offset 2^32. Every pointer was right.
- More than 2^32 spawns and exits. The first process's id never came back.
- Other shapes that might be slow, none of which took over 3 s a step: 50,000 copies of one page whose addresses differ only in high bits, a report with 50,000 rows and 5,000 writers in one of them, drops and unmaps beside 131,000 private pages, and replacing the oldest of 120 processes 1,000 times.
- A caller's `stet run` and `stet test`, the latter with images of up to 8 MiB and 50,000 names.
