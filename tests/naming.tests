// Exports and imports in an image's bytes.

import fixups { BuildError, Export, Image, Import, OpenError, Pointer }

fn exporting(exports: [(Str, Int)]) -> Image {
  listed = exports.map(((name, offset)) => Export { name, offset })
  Image.build(List.filled(8192, u8(0)), [], exports: listed)
}

fn importing(offsets: [Int], pointers: [Pointer] = []) -> Image {
  imports = offsets.map(offset => Import { offset, name: "alloc" })
  Image.build(List.filled(8192, u8(0)), pointers, imports: imports)
}

// A file with one plain page of 16 bytes, and these imports and exports.
fn file_with(lists: [u8]) -> List<u8> {
  concat([[0; 16], [0xff, 0xff], lists, u64(lists.size).le_bytes(), u64(1).le_bytes(), [4], "FIX2"])
}

test "an export has to be in the contents, and have a name of its own" {
  expect exporting([("a\n", each(8193, -1, Int.min_value()))]) fails BuildError(e)
    and "{e}" == `the export a\u{a} leads outside the image`
  expect exporting([("alloc", 0), ("free", 8), ("alloc", each(0, 16))]) fails BuildError(e)
    and "{e}" == "alloc is exported twice"
  expect exporting([("alloc", 8192), ("free", 8192)]) succeeds
  expect Image.build([1], [], exports: [
    Export { name: "padding", offset: 2 },
  ]) fails :export_outside_image(_)
}

test "any text is a name, and names are compared exactly" {
  names = ["", "a", "A", "a ", "a\0", "é", "e\u{301}"]
  long = "n".repeat(70_000)
  image = exporting(names.map(name => (name, 1)) + [(long[..], 8192)])
  expect Image.open(image.bytes) == image
}

test "opening refuses malformed names or exports" {
  expect Image.open(file_with([1, 1, 'a', 1, 1, 'a', 16])) succeeds
  malformed: List<List<u8>> = [
    [],
    [1, 1, 'a'],      // The exports are missing.
    [1, 9, 'a', 0],   // The name is cut short.
    [1, 1, 0xff, 0],  // It isn't UTF-8.
    [2, 1, 'a', 1, 'a', 0],
    [0, 1, 1, 0xc3, 0],
    [0, 1, 1, 'a', 17],
    [0, 2, 1, 'a', 0, 1, 'a', 8],
    [0, 1, 1, 'a', 0, 0],                           // A byte is left over.
    [0xff, 0xff, 0xff, 0xff, 0xff, 0xff, 0x7f, 0],  // No memory could hold this many names.
  ]

  for lists in malformed {
    expect Image.open(file_with(lists)) fails OpenError(e)
      and "{e}" == "the image's names or exports are malformed"
  }
}

test "an image with names that has lost or gained bytes is refused" {
  bytes = file_with([1, 1, 'a', 1, 1, 'b', 0])
  for size in 0..bytes.size {
    expect Image.open(copy bytes[..size]) fails OpenError(_)
    expect Image.open(copy bytes[size + 1..]) fails OpenError(_)
  }

  expect Image.open(concat([[0], bytes])) fails :bad_names
}

test "the last four bytes have to say whether there are names" {
  var bytes = each(file_with([0, 1, 1, 'a', 0]), copy exporting([]).bytes)
  bytes[bytes.size - 1] ^= '1' ^ '2'
  expect Image.open(bytes) fails :wrong_size
}

test "the format, worked by hand" {
  imports = [(24, "f"), (0, "gh"), (16, "f")].map(((offset, name)) => Import { offset, name })
  exports = [Export { name: "e", offset: 7 }]
  image = Image.build(
    List.filled(32, u8(0xaa)),
    [Pointer { offset: 8, target: 32 }],
    32,
    exports,
    imports,
  )
  expect image.bytes == concat([
    [8, 0, 34, 0, 0, 0, 0, 0],
    [8, 0, 32, 0, 0, 0, 0, 0],
    [8, 0, 33, 0, 0, 0, 0, 0],
    [0, 0, 33, 0, 0, 0, 0, 0],
    [0, 0],
    [2, 1, 'f', 2, 'g', 'h'],
    [1, 1, 'e', 7],
    [10, 0, 0, 0, 0, 0, 0, 0],
    [1, 0, 0, 0, 0, 0, 0, 0],
    [5],
    "FIX2",
  ])

  expect Image.open(image.bytes) == image
}

test "an import's slot follows the rules for a pointer's" {
  expect importing([4092]) fails BuildError(e)
    and "{e}" == "the import at 4092 is split between two pages"
  expect importing([8185]) fails BuildError(e)
    and "{e}" == "the import at 8185 isn't inside the image"
  expect importing([each(-1, Int.min_value(), Int.max_value())]) fails :import_outside_image(_)
  expect importing([4], [Pointer { offset: 0, target: 0 }]) fails :overlaps(Pointer {
    offset: 0,
    target: 0,
  })

  expect importing([0], [Pointer { offset: 4, target: 0 }]) fails :import_overlaps(_)
  expect importing([0, 0]) fails BuildError(e)
    and "{e}" == "the import at 0 overlaps a pointer or another import"
  expect importing([8184, 3, 4088]) succeeds
}

test "a pointer that leads outside the image isn't taken for an import" {
  expect importing([0], [Pointer { offset: 8, target: 8193 }]) fails :target_outside_image(_)
}

test "an imported name is stored once, however many slots use it" {
  many = importing(List.filled_by(1000, i => 8 * i))
  expect many.bytes.size == importing([0]).bytes.size and many.index_size() == 4
}
