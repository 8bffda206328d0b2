fn build(pointers: [(Int, Int)], size: Size = 40) -> Image {
  listed = pointers.map(((offset, target)) => Pointer { offset, target })
  Image.build(List.filled(size, u8(0xaa)), listed, page_size: 32)
}

test "the format, worked by hand" {
  image = build([(19, 0x45), (64, 0), (3, 0x48)], size: 72)
  filler = [u8(0xaa); 32]
  expected = concat([
    filler[..3],
    [16, 0, 0x48, 0, 0, 0, 0, 0],
    filler[..8],
    [0, 0, 0x45, 0, 0, 0, 0, 0],
    filler[..5],
    filler,
    // The third page has a slot, and then padding.
    [0; 8],
    [0; 24],
    [3, 0, 0xff, 0xff, 0, 0],
    [3, 0, 0, 0, 0, 0, 0, 0],
    [5],
    "FIX1",
  ])

  expect image.bytes == expected
  expect image.page_size() == 32 and image.page_count == 3 and image.size() == 96
}

test "the index takes two bytes for each page, however many pointers there are" {
  image = build(List.filled_by(each(0, 1, 400), i => (8 * i, i)), size: 3200)
  expect image.index_size() == 200 and image.bytes.size == 3200 + 200 + 13
}

test "a pointer that can't be chained is refused" {
  expect build([(each(-1, 33, 40, Int.max_value()), 0)]) fails :slot_outside_image(_)
  expect build([(0, each(-1, 41))]) fails :target_outside_image(_)
  expect build([(0, 1 << 48)]) fails :target_too_far(_)
  expect build([(each(25, 31), 0)]) fails :straddles_pages(_)
  expect build([(8, 0), (each(1, 8, 15), 0)]) fails :overlaps(_)
}

test "a page size is a power of two that holds a slot, and whose offsets fit in 16 bits" {
  expect Image.build([1], [], each(Int.min_value(), 0, 4, 24, 1 << 17)) fails :bad_page_size(_)
  for size in [8, 4096, 1 << 16] { expect Image.build([1], [], size).size() == size }
}

test "an image reads back as it was built" {
  image = each(build([], size: 0), build([(0, 40), (24, 1), (32, 2)]))
  expect Image.open(image.bytes) == image
}

test "an image that has lost or gained bytes is refused" {
  bytes = build([(0, 40)]).bytes
  for size in 0..bytes.size { expect Image.open(copy bytes[..size]) fails :not_an_image }
  for start in 1..=bytes.size - 13 { expect Image.open(copy bytes[start..]) fails :wrong_size }
  expect Image.open(concat([[0], bytes])) fails :wrong_size
}

test "an impossible trailer is refused" {
  expect Image.open(concat([[0; 8], [each(0, 2, 17, 255)], "FIX1"])) fails :bad_page_size
  expect Image.open(concat([[0xff; 8], [12], "FIX1"])) fails :wrong_size
}

test "a refusal's message says what's at fault" {
  pointer = Pointer { offset: 3, target: 9 }
  messages: List<(BuildError, Text)> = [
    (:bad_page_size(24), "a page size of 24 isn't a power of two from 8 to 65,536"),
    (:slot_outside_image(pointer), "the pointer at 3 isn't inside the image"),
    (:target_outside_image(pointer), "the pointer at 3 leads outside the image"),
    (:target_too_far(pointer), "the target of the pointer at 3 needs over 48 bits"),
    (:straddles_pages(pointer), "the pointer at 3 is split between two pages"),
    (:overlaps(pointer), "the pointer at 3 overlaps another"),
  ]

  for (refusal, message) in messages { expect "{refusal}" == message }
  expect "{OpenError.not_an_image}" == "this isn't an image, or its end is missing"
  expect "{OpenError.bad_page_size}" == "the image has an impossible page size"
  expect "{OpenError.wrong_size}" == "the image's size doesn't match its count of pages"
}
