# Notes

## Open questions about the spec
None.

## Rules that must always hold
1. A page that's fixed on demand has the same bytes as one fixed at load time with the same addresses,
   even after it's dropped and reloaded.
2. Fixing a page makes each pointer lead to its target, wherever the library landed, and changes no
   other byte.
3. Processes share a page only if its fixed bytes would be the same. Nobody sees another process's
   addresses or writes.
4. A chain that leaves its page is rejected, and nobody sees any of that page. No image, however
   damaged, can crash or hang the loader.
5. Dropping pages never loses a write.
6. Starting a process fixes no page, and the index takes two bytes for each page.
7. The report tells the truth about who can share each page.
8. An import that a process hasn't overwritten leads to its supplier in that process, which is the
   earliest mapping there that exports the name, or else its page is refused. Later mappings, drops
   and other processes never change it.
9. Nobody sees any of a page that they haven't written to while one of its imports is missing for
   them.
10. Unmapping never changes what another process sees.
11. No page stays in memory for a mapping that's gone.
12. A process can always unload a library, once it has cleared the imports that lead there.
13. An unmap never changes a byte of a private page that stays.

## Other rules
- A base needn't be aligned. Pages are counted from it, and each image has its own page size.
- The address just past an image's end has to fit in 64 bits, so the very last byte is never mapped.
- In `build`, a pointer's target may be the end of the contents, but no further. A file doesn't say
  where its padding starts, so loading accepts a target up to the end of the last page.
- A null pointer is plain data, so leave it out of the list of pointers.
- A slot may have any alignment, but can't overlap another or be split between two pages.
- A write makes a page private for as long as its mapping lasts, even if no byte changes.
- A read or write of no bytes succeeds at any address of a running process.
- An empty library has no addresses, so it overlaps nothing. It can still supply names, and the
  report lists its users.
- A process may map one library at several addresses, and then appears once for each in the report.
- Libraries that were added separately share nothing, even if their bytes are the same. Two with one
  name are both listed, among missing imports or after "split by".
- Pages are only dropped when the caller asks, or when an exit or an unmap leaves no process that has
  their library at that base with the same addresses for their imports. A process counts even if it
  has never touched the page, or has a private copy of it.
- Mapping a library again starts afresh, without the old writes, and as the process's latest mapping.
- If an empty library was mapped more than once at a base, `unmap` takes the latest.
- Zeros don't clear an import whose supplier is at address 0. Any other value does.
- Only an import's own slot can stop an unmap. A copy of its address elsewhere is plain data.
- If several imports stop an unmap, `still_imported` names one in the earliest mapping: the lowest in
  the first of those pages that was written to.
- Dropping a page that has a missing import drops nothing, and doesn't fail.
- A slot that stands for no name has the flaw `target_outside_image`.
- Missing imports are listed from an image's names, so they include one that only a page with a bad
  chain uses.
- Any name is accepted. In a report's text or a message, its control characters are escaped, as in
  `\u{a}`. The names in a Report or a failure itself are as they were given.

These were open questions, which the owner has settled:
- A bad chain is rejected each time its page is touched, and not when its image is opened. The other
  pages still work. The report lists that page as one with pointers and no imports.
- A bad chain is preferred to a missing name only within one page. `load`, like a read, fails for the
  first page that's refused.
- Neighboring pages make one run only if they also agree on having pointers and on having imports,
  even when all the library's users have written to them.
- There's no checksum, so damage that leaves a valid chain or a valid name isn't noticed.
- Apart from its imports, what stops a page from being shared is a write, or a different base if the
  page has pointers.
- A fixed page is kept even once all its users have private copies, so `usage()` can exceed the
  report's `pages_needed`.
- A program with several pagers has to keep their ids apart. Given another's id, a pager may fail,
  panic, or take it for one of its own.
