# Notes

## Open questions about the spec
- **Do pointers cross from one library to another?** SPEC.md speaks only of a library's internal
  pointers, so every pointer leads into its own image. There are no imports or symbols.
- **When is a bad chain rejected?** Checking every chain as an image is opened would touch every
  page, which is the cost that this package avoids. So a page is refused each time it's touched, and
  the image's other pages still work. A release can check a whole image beforehand.
- **What stops a page from staying shareable?** We take it to be a different load address, if the
  page has pointers, or a write. So processes can write, and get a private copy when they do.

## Rules that must always hold
1. A page that's fixed on demand has the same bytes as one fixed at load time, even after it's
   dropped and reloaded.
2. Fixing a page makes each pointer lead to its target, wherever the library landed, and changes no
   other byte.
3. Processes share a page only if its fixed bytes would be the same. Nobody sees another process's
   addresses or writes.
4. A chain that leaves its page is rejected, and nobody sees any of that page. No image, however
   damaged, can crash or hang the loader.
5. Dropping pages never loses a write.
6. Starting a process fixes no page, and the index takes two bytes for each page.
7. The report tells the truth about who can share each page.
