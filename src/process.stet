// One process's address space.

import idmap { Id }
import ./frames { Frame }
import ./image { PageBits }
import ./placement { PlacementId }

// An id only has a meaning in the pager that returned it.
pub type ProcessId = Id<Process>

// `position` is in the process's mappings, which are never removed.
pub data MappingId { process: ProcessId, position: Size }

// Each mapping has a range. Those are in order of address, and don't overlap. They're kept apart
// from the mappings, which are much larger, so that they're quick to search and to insert among.
pub type Process {
  internal readonly name: Text,
  internal readonly mappings: List<Mapping> = [],
  ranges: List<Range> = [],
}

type Range { end: u64, mapping: Size }

// `library` is a position in the pager's libraries. `written` has the process's private pages by
// number, and each hides the placement's.
pub data Mapping {
  base: u64,
  end: u64,
  library: Size,
  placement: PlacementId,
  page_bits: PageBits,
  written: Map<Size, Frame> = Map(),
}

internal fn Process.new(name: Str) -> Process { Process { name } }

// Returns the position of the mapping that has an address.
internal fn Process.find_mapping(self, address: u64) -> Size? {
  range = try @ranges.get(@first_ending_after(address))
  if address < @mappings[range.mapping].base { return none }
  range.mapping
}

// Returns the position of the lowest mapping that's in the way of a new one.
internal fn Process.find_overlap(self, base: u64, end: u64) -> Size? {
  range = try @ranges.get(@first_ending_after(base))
  if @mappings[range.mapping].base >= end { return none }
  range.mapping
}

internal fn Process.add_mapping(edit self, take mapping: Mapping) {
  position = @first_ending_after(mapping.base)
  @ranges.insert(position, Range { end: mapping.end, mapping: @mappings.size })
  @mappings.push(mapping)
}

internal fn Process.add_private_page(edit self, mapping: Size, page: Size, frame: Frame) {
  @mappings[mapping].written[page] = frame
}

fn Process.first_ending_after(self, address: u64) -> Size {
  @ranges.partition_point(range => range.end <= address)
}

pub fn Mapping.page_number(self, address: u64) -> Size { Size((address - @base) >> @page_bits) }
