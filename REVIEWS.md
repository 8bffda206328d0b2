# Reviews

## 2027-01-08, at f9fd126
Two bugs. I found no wrong byte, lost write, leaked page or panic.

### Bugs
**1. Two libraries that import from each other can become impossible to unload.**

Input: each library is one page of 4,096 zeros. libhost exports alloc at 16, and imports run at 0. libplug exports run at 16, and imports alloc at 0. editor maps libhost at 0x50000 and libplug at 0x10000. It writes the byte 7 at 0x50100 and at 0x10100, as if each had set a global. Then it unmaps libplug and libhost, in either order.

Right answer: some order of unmaps unloads the plug-in. The ticket is "Unload a plug-in without ending its process", and neither of its two failures applies. NOTES.md adds `still_imported`, but promises that "unmapping the importer first clears it".

What it did: each is refused because of the other.
```text
unmap libplug: a private page of libhost still imports run from that library
unmap libhost: a private page of libplug still imports alloc from that library
```
It's the same after zeroing both imports, after `drop_fixed_pages`, and after mapping second copies of both to supply the names. The report goes on counting both, and their 2 private pages stay, until editor exits.

**2. Ending identical processes takes minutes in one order, and half a second in another.**

Input: the 600 libraries of bench/imports. N processes each map library i at `(i + 1) << 20`, so they agree on every address. The first reads all 2,400 pages, and the others read nothing. The two oldest exit, and then the rest do, newest first.

Right answer: about as long as ending them oldest first, since both free the same 2,400 pages. README.md only warns of slow exits where processes have different addresses.

What it did:

| N | Oldest first | The two oldest, then newest first |
|-|-|-|
| 12 | 0.2 s | 1.4 s |
| 120 | 0.2 s | 16 s |
| 1,000 | 0.5 s | 223 s |

### Known gaps, for the owner to decide
README.md or NOTES.md names each of these, and each could hurt a user.
- **A host that imports from its plug-in can't let go of it.** Map the libraries of bug 1, and only write eight zeros at 0x50000, as a host clears its pointer before unloading. Nothing points into libplug now, yet unmapping it fails with "libhost still imports run". The host has to be unmapped first.
- **A library's second mapping can hold its first in place.** A one-page library exports f at 16, and imports f at 0. Map it at 0x70000 and 0x80000, and write a byte at 0x80100. Unmapping the one at 0x70000 fails with `still_imported`. So loading a plug-in's new copy and then unloading the old one can fail.
- **Names that many libraries export can cost minutes,** where README.md's example is 4 ms.
  - Take bench/imports' libraries, but let all 600 export and import the same 512 names among their 2,048, as with C++ templates. With 120 identical processes, a report takes 122 s. Without the common names it takes 3.6 s.
  - Unloaded libraries count too. Add a plug-in that exports and imports 2,048 names, map it, read its four pages and unmap it, as after each rebuild. 500 rounds take 1.2 s, 2,000 take 37 s and 4,000 take 148 s, though only one version is ever mapped.

### What I tried
- The optimized build against a separate model in Python, for 1.5 million calls in 3,000 pagers, with 157,000 unmaps that succeeded. They had shuffled pointers, pages of 8 bytes to 64 KiB, flipped bits, empty and repeated libraries, rival suppliers, and bases that were unaligned or at the top of memory. Every image, read, message, `usage()`, list of missing imports and report matched. The model follows NOTES.md on `still_imported`.
- A file cut at every length, doubled, stored inside another image, and damaged at random 2 million times.
- Empty, wide and control-character names in reports, a read of 2^55 bytes, and 3 million rounds of spawn, map, write, unmap and exit.
- bench/day before and after the ticket. Its output is the same, and it's no slower.
- README.md's "What's proved", against the claims. One job there is only tested: in a scratch copy, `map` did nothing for a library with no pages and no exports, and its claims were still proved.
