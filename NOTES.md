# Notes

## Open questions about the spec
- **Do pointers cross from one library to another?** SPEC.md speaks only of a library's internal
  pointers, so every pointer leads into its own image. There are no imports or symbols.
- **When is a bad chain rejected?** Checking every chain as an image is opened would touch every
  page, which is the cost that this package avoids. So a page is refused each time it's touched, and
  the image's other pages still work. A release can check a whole image beforehand. The report reads
  only the index, so it lists a page with a bad chain like any other with pointers.
- **Should damage that leaves a valid chain be noticed?** It isn't, so one flipped bit can leave
  pointers unfixed in an image that passes `verify`. A checksum for each page would catch that, for a
  new format, a few more bytes a page, and a pass over each page as it's first touched.
- **What stops a page from staying shareable?** We take it to be a different load address, if the
  page has pointers, or a write. So processes can write, and get a private copy when they do.
- **Should a fixed page be freed once all its users have private copies?** It's kept for the next
  process at that base, and only `drop_fixed_pages` or their exits free it. So `usage()` can count up
  to twice the report's `pages_needed`. Freeing it would take a count of writers for each page.
- **Will a program have several pagers?** We assume that it keeps their ids apart. Given another's
  id, a pager may fail or panic, or silently take it for one of its own, and so map the wrong library
  or end the wrong process. To refuse it, `Pager.new` would need a tag from its caller or from Random.

## Rules that must always hold
1. A page that's fixed on demand has the same bytes as one fixed at load time, even after it's
   dropped and reloaded.
2. Fixing a page makes each pointer lead to its target, wherever the library landed, and changes no
   other byte.
3. Processes share a page only if its fixed bytes would be the same. Nobody sees another process's
   addresses or writes.
4. A chain that leaves its page is rejected, and nobody sees any of that page. No image, however
   damaged, can crash or hang the loader.
5. Dropping pages never loses a write.
6. Starting a process fixes no page, and the index takes two bytes for each page.
7. The report tells the truth about who can share each page.

## Other rules
- A base needn't be aligned. Pages are counted from it, and each image has its own page size.
- The address just past an image's end has to fit in 64 bits, so the very last byte is never mapped.
- In `build`, a pointer's target may be the end of the contents, but no further. A file doesn't say
  where its padding starts, so loading accepts a target up to the end of the last page.
- A null pointer is plain data, so leave it out of the list of pointers.
- A slot may have any alignment, but can't overlap another or be split between two pages.
- A write makes a page private for the rest of its process's life, even if no byte changes.
- A read or write of no bytes succeeds at any address of a running process.
- An empty library has no addresses, so it overlaps nothing. The report still lists its users.
- A process may map one library at several addresses, and then appears once for each in the report.
- Libraries that were added separately share nothing, even if their bytes are the same.
- Pages are only dropped when the caller asks, or when the last process that has their library at
  that base exits.
- Any name is accepted. In a report's text or a message, its control characters are escaped, as in
  `\u{a}`. The names in a Report or a failure itself are as they were given.
