// A plug-in that's loaded and unloaded.

import fixups { LibraryId, Pager, ProcessId }
import ./sample { image_of }

// libbase exports alloc. libplug's page 0 has a pointer, and its page 1 imports alloc.
data Host { pager: Pager, libbase: LibraryId, libplug: LibraryId }

fn Host.new() -> Host {
  var pager = Pager.new()
  libbase = pager.add_library("libbase", image_of(1, exports: [("alloc", 16)]))
  libplug = pager.add_library("libplug", image_of(2, [(0, 24)], imports: [(4096, "alloc")]))
  Host { pager, libbase, libplug }
}

fn Host.start(edit self, name: Str, libbase_at: u64 = 0x5_0000) -> ProcessId {
  process = @pager.spawn(name)
  @pager.map(process, @libbase, libbase_at)
  @pager.map(process, @libplug, 0x1_0000)
  process
}

fn Host.plug_report(self) -> Text { "{@pager.report().libraries[1]}" }

test "a private page with imports isn't in one run with a private page without them" {
  var host = Host.new()
  editor = host.start("editor")
  for address in [u64(0x1_0010), 0x1_1010] { host.pager.write(editor, address, [1]) }
  expect host.pager.report().libraries[1].runs.map(run => run.has_imports) == [false, true]
  expect host.plug_report() == """
    libplug: 2 pages, taking 2 in all (2 without sharing)
      at 0x10000: editor
      page 0  1 copy  private to editor
      page 1  1 copy  private to editor
    """
}
