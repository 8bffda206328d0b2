import idmap { Id }
import ./placement { Placement }

// Starts a process that has written to one page, and returns it with that page's frame.
fn Processes.add_writer(edit self, page_bits: Int) -> (ProcessId, Frame) {
  process = @add("app")
  placement = Id.from_number<Placement>(0)
  @add_mapping(process, Mapping {
    serial: 0,
    base: 0,
    end: 1 << 16,
    library: 0,
    placement,
    page_bits,
  })

  (process, @copy_page(process, 0, 0, List.filled(1 << page_bits, u8(7))))
}

test "the memory of an ended process's private page is used again" {
  page_bits = each(3, 6, 16)
  var processes = Processes.new()

  // While another page is in use, the slabs aren't simply freed.
  _ = processes.add_writer(4)
  (process, frame) = processes.add_writer(page_bits)
  _ = processes.remove(process)
  expect processes.add_writer(page_bits).1 == frame and processes.frames.used_count == 2
}
