// What each process should see, for the pager's claims. It depends only on the images and on what
// the process has mapped and written, and not on which pages are in memory or who shares them.

import ./image { Addresses }
import ./libraries { Library }
import ./process { ProcessId }
import ./processes { Processes }

// The byte at an address, or none if nothing is mapped there or its page is refused. `known` has
// the addresses of the process's names.
pub spec fn byte_at(
  libraries: [Library],
  processes: Processes,
  process: ProcessId,
  known: Addresses,
  address: Int,
) -> Int? {
  owner = try processes.all.get(process)
  mapping = owner.mappings[try owner.mapping_at(address)]
  offset = address - mapping.base
  number = offset >> mapping.page_bits
  if mapping.written.get(number) is some(frame) {
    return try processes.frames.contents(frame).get(offset - (number << mapping.page_bits))
  }

  (try libraries.get(mapping.library)).image.loaded_byte(mapping.base, known, offset)
}
