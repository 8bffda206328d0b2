import system { FakeLog, FakeStdout }

test "the demo's story" {
  var stdout = FakeStdout.new()
  code = with Console = edit stdout, Log = FakeLog.new() { main() }
  expect code == 0
  expect stdout.out.utf8_lossy() == """
    libmenu has 12 pages, and an index of 24 bytes.

    three processes start                    fixed pages in memory: 0
    editor reads Open Save Quit              fixed pages in memory: 3
    viewer reads Open Save Quit              fixed pages in memory: 3
    helper reads Open Save Quit              fixed pages in memory: 6
    viewer unlinks its last item             fixed pages in memory: 6
    memory runs short                        fixed pages in memory: 0
    viewer reads Open Save                   fixed pages in memory: 1
    editor reads Open Save Quit              fixed pages in memory: 3

    libmenu: 12 pages, taking 16 in all (36 without sharing)
      at 0x10000000: editor, viewer
      at 0x7f0000000000: helper
      pages 0-7  1 copy    shareable at any address
      page 8     2 copies  shareable at the same address
      page 9     3 copies  private to viewer, and otherwise shareable at the same address
      page 10    2 copies  shareable at the same address
      page 11    1 copy    shareable at any address

    A damaged copy is rejected: the chain of page 8 leaves its page, at offset 4104

    """
}
