import idmap { Id }
import ./importing { Import }
import ./process { Process }

fn user(number: u64) -> MappingId {
  MappingId { process: Id.from_number<Process>(number), serial: 0 }
}

// Fixes a page of an image whose two pages are each one import.
fn Copies.add_page(edit self, page: Size, address: u64, holder: MappingId) -> Frame {
  imports = [0, 8].map(offset => Import { offset, name: "alloc" })
  image = Image.build(List.filled(16, u8(0)), [], 8, imports: imports)
  @add(Recipe { site: Site { library: 0, base: 0 }, page, addresses: [address] }, image, holder)
}

test "a mapping doesn't find a frame that has gone to another page or other addresses" {
  var copies = Copies.new()
  _ = copies.add_page(0, 0x100, user(0))
  frame = copies.add_page(0, 0x200, user(1))
  expect copies.find_held(user(1), 0) == frame and copies.frames.load_le64(frame) == 0x200

  copies.remove(frame, 3)
  (page, holder) = each((1, user(1)), (0, user(2)))
  expect copies.add_page(page, 0x300, holder) == frame
  expect copies.find_held(user(1), 0) is none
}

test "a copy keeps its last holder" {
  var copies = Copies.new()
  frame = copies.add_page(0, 0x100, user(0))
  copies.add_holder(frame, user(1))
  expect copies.remove_holder(frame, user(0))
  expect not copies.remove_holder(frame, user(1))
  expect copies.find_held(user(0), 0) is none and copies.find_held(user(1), 0) == frame
}
