# Notes

## Rules that must always hold
1. A page that's fixed on demand has the same bytes as one fixed at load time with the same addresses,
   even after it's dropped and reloaded.
2. Fixing a page makes each pointer lead to its target, wherever the library landed, and changes no
   other byte.
3. Processes share a page only if its fixed bytes would be the same. Nobody sees another process's
   addresses or writes, and no unmap changes what another process sees.
4. A chain that leaves its page is rejected, and nobody sees any of that page. No image, however
   damaged, can crash or hang the loader.
5. No drop or unmap changes a byte of a private page whose mapping stays, so none of its writes is lost.
6. Starting a process fixes no page, and the index takes two bytes for each page.
7. The report tells the truth about who can share each page.
8. An import that a process hasn't overwritten leads to its supplier in that process, which is the
   earliest mapping there that exports the name. Later mappings, drops and other processes never
   change it. While it has no supplier, the process sees none of its page, unless it has already
   written to that page.
9. No page stays in memory for a mapping that's gone.
10. A process can always unload a library, once it has cleared the imports that lead there.

## Other rules
**Images**
- A slot may have any alignment.
- A null pointer is plain data, so leave it out of the list of pointers.
- In `build`, a pointer's target may be the end of the contents, but no further. A file doesn't say
  where its padding starts, so loading accepts a target up to the end of the last page.
- A slot that stands for no name has the flaw `target_outside_image`.
- A bad chain is rejected each time its page is touched, and the other pages still work.
- A bad chain is preferred to a missing name only within one page. `load`, like a read, fails for the
  first page that's refused.

**Mappings**
- A base needn't be aligned. Pages are counted from it, and each image has its own page size.
- The address just past an image's end has to fit in 64 bits, so the very last byte is never mapped.
- An empty library has no addresses, so it overlaps nothing. It can still supply names, and the
  report lists its users. If it was mapped more than once at a base, `unmap` takes the latest.
- A process may map one library at several addresses.
- Libraries that were added separately share nothing, even if their bytes are the same. Two with one
  name are both listed, among missing imports or after "split by".
- A program with several pagers has to keep their ids apart. Given another's id, a pager may fail,
  panic, or take it for one of its own.

**Pages**
- A read or write of no bytes succeeds at any address of a running process.
- Pages are only dropped when the caller asks, or when an exit or an unmap leaves no process that has
  their library at that base with the same addresses for their imports. A process counts even if it
  has never touched the page, or has a private copy of it. So `usage()` can exceed the report's
  `pages_needed`.
- Dropping a page that has a missing import drops nothing, and doesn't fail.

**Imports**
- Zeros don't clear an import whose supplier is at address 0. Any other value does.
- Only an import's own slot can stop an unmap. A copy of its address elsewhere is plain data.
- If several imports stop an unmap, `still_imported` names one in the earliest mapping: the lowest in
  the first of those pages that was written to.
- Missing imports include a name that only a page with a bad chain uses.

**Reports and messages**
- Neighboring pages make one run only if they also agree on having pointers and on having imports,
  even when all the library's users have written to them.
- A page with a bad chain is listed as one with pointers and no imports.
- Any name is accepted. In a report's text or a message, its control characters are escaped, as in
  `\u{a}`. The names in a Report or a failure itself are as they were given.
