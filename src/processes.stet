// A pager's processes, and the private pages that they've written to.

import idmap { IdMap }
import ./frames { Frame, Frames }
import ./process { Mapping, Process, ProcessId }

pub type Processes {
  pub readonly all: IdMap<Process> = IdMap.new(),
  pub readonly frames: Frames<PrivatePage> = Frames.new(),
}

// What a frame is being used for. `mapping` is a position in the process's mappings.
pub data PrivatePage { process: ProcessId, mapping: Size, page: Size }

pub fn Processes.new() -> Processes { Processes {} }

pub fn Processes.add(edit self, name: Str) -> ProcessId { @all.add(Process.new(name)) }

// Frees a process's private pages, and returns what's left of it.
pub fn Processes.remove(edit self, process: ProcessId) -> Process? {
  ended = try @all.remove(process)
  for mapping in ended.mappings {
    for _, frame in mapping.written { @frames.release(frame, mapping.page_bits) }
  }

  ended
}

pub fn Processes.add_mapping(edit self, process: ProcessId, take mapping: Mapping) {
  @all.at(process).add_mapping(mapping)
}

// Gives a process its own copy of a page that it shares.
pub fn Processes.copy_page(
  edit self,
  process: ProcessId,
  mapping: Size,
  page: Size,
  shared: [u8],
) -> Frame {
  edit owner = @all.at(process)
  frame = @frames.allocate(
    owner.mappings[mapping].page_bits,
    proof_only(PrivatePage { process, mapping, page }),
  )
  @frames.bytes(frame, shared.size).copy_from(shared)
  owner.add_private_page(mapping, page, frame)
  frame
}

// Overwrites part of a private page.
pub fn Processes.write(edit self, frame: Frame, offset: Size, bytes: [u8]) {
  @frames.bytes(frame + offset, bytes.size).copy_from(bytes)
}
