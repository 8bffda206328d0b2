import ./image { Pointer }

// Three pages, of which each has a pointer. The second's chain leaves its page.
fn damaged(number: u64, page_size: Int) -> Placement {
  pointers = [0, 1, 2].map(page => Pointer { offset: page * page_size, target: page })
  var file = copy Image.build(List.filled(3 * page_size, u8(0)), pointers, page_size).bytes
  file.store_le16(page_size, 0xffff)
  Placement.new(Id.from_number<Placement>(number), 0, Frozen.of(Image.open(file)), 0x1000)
}

test "a page's memory is used again, however the page lost it" {
  page_size = each(8, 64, 65_536)
  var frames = Frames<FixedPage>.new(), placement = damaged(0, page_size), other = damaged(1, 16)

  // While another page is in use, the slabs aren't simply freed.
  _ = other.page_in(0, edit frames)
  frame = placement.page_in(0, edit frames)
  expect placement.drop_page(0, edit frames)
  expect placement.page_in(2, edit frames) == frame
  placement.drop_all(edit frames)
  expect placement.page_in(1, edit frames) fails BrokenChain { page: 1, .. }
  expect placement.page_in(0, edit frames) == frame and frames.used_count == 2
}
