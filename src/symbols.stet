// The names that an image imports and exports. If it has any, they're stored like this:
//
//   the imports  their count, and then each name. A slot gives one by its position here.
//   the exports  their count, and then each name with its offset
//   8 bytes      how many bytes those two take, as a little-endian number
//
// A name is its size and then its UTF-8. Counts, sizes and offsets are in LEB128.

must not panic

import cursor { Cursor }
import leb128

// Other libraries, and this one, can point to `offset` by this name.
pub data Export { name: Text, offset: Int }

pub data Symbols { imports: List<Text> = [], exports: List<Export> = [] }

pub type BadExport = outside_image(Export) | repeated(Text)

data NotText {}

pub fn Symbols.is_empty(self) -> Bool { @imports.is_empty() and @exports.is_empty() }

// An offset may be `size` itself, as a pointer's target may.
pub fn check_exports(exports: [Export], size: Size) fails BadExport {
  claim terminates
  claim succeeds == are_good_exports(exports, size)

  var seen = Set<Text>()
  for i, one in exports {
    invariant every name: Text {
      seen.has(name) == any done in 0..i { exports[done].name == name }
    }

    if not 0 <= one.offset <= size { fail :outside_image(one) }
    if not seen.add(one.name) { fail :repeated(one.name) }
  }
}

pub fn Symbols.encode(self) -> List<u8> {
  proved require every one in @exports { one.offset >= 0 }
  claim terminates
  claim @is_stored_as(result)

  var table = List<u8>()
  if @is_empty() { return table }
  put_imports(edit table, @imports)
  put_exports(edit table, @exports)
  table.put_le64(u64(table.size))
  table
}

// Returns none if the table is malformed, has a name twice in one list, or exports something that
// isn't in the image.
pub fn decode(table: [u8], image_size: Size) -> Symbols? {
  claim terminates
  claim if result is some(symbols) { symbols.is_good(image_size) }
  claim every symbols: Symbols {
    if symbols.is_good(image_size) and symbols.is_stored_as(table) { result == symbols }
  }

  if table.is_empty() { return Symbols {} }
  size = table.size - 8
  if size < 0 or table.load_le64(size) != size { return none }
  var input = cursor.new(table[..size])
  imports = read_imports(edit input) catch _ { return none }
  exports = read_exports(edit input) catch _ { return none }
  if not input.is_at_end() or has_repeats(imports) { return none }
  check_exports(exports, image_size) catch _ { return none }
  Symbols { imports, exports }
}

fn has_repeats(names: [Text]) -> Bool {
  claim result == not are_distinct(names)

  var seen = Set<Text>()
  for i, name in names {
    invariant every other: Text {
      seen.has(other) == any done in 0..i { names[done] == other }
    }

    if not seen.add(name) { return true }
  }

  false
}

fn put_imports(edit table: List<u8>, names: [Text]) {
  claim table == old table + imports_bytes(names)

  leb128.put(edit table, u64(names.size))
  for i, name in names {
    invariant table == old table + leb128.encoding(names.size) + names[..i].flat_map(name_bytes)

    cursor.put_length_prefixed(edit table, name.bytes)
  }
}

fn put_exports(edit table: List<u8>, exports: [Export]) {
  proved require every one in exports { one.offset >= 0 }
  claim table == old table + exports_bytes(exports)

  leb128.put(edit table, u64(exports.size))
  for i, one in exports {
    invariant table
      == old table + leb128.encoding(exports.size) + exports[..i].flat_map(export_bytes)

    cursor.put_length_prefixed(edit table, one.name.bytes)
    leb128.put(edit table, u64(one.offset))
  }
}

fn read_imports(edit input: Cursor) -> List<Text> {
  claim every names: List<Text> {
    if (old input.rest).starts_with(imports_bytes(names)) {
      succeeds and result == names and old input.rest == imports_bytes(names) + input.rest
    }
  }

  count = input.varint_size()
  var found = List<Text>()
  for i in 0..count {
    invariant every names: List<Text> {
      if (old input.rest).starts_with(imports_bytes(names)) {
        count == names.size
          and found == names[..i]
          and old input.rest
            == leb128.encoding(count) + names[..i].flat_map(name_bytes) + input.rest
      }
    }

    found.push(read_name(edit input))
  }

  found
}

fn read_exports(edit input: Cursor) -> List<Export> {
  claim every exports: List<Export> {
    if has_sizes(exports) and (old input.rest).starts_with(exports_bytes(exports)) {
      succeeds and result == exports and old input.rest == exports_bytes(exports) + input.rest
    }
  }

  count = input.varint_size()
  var found = List<Export>()
  for i in 0..count {
    invariant every exports: List<Export> {
      if has_sizes(exports) and (old input.rest).starts_with(exports_bytes(exports)) {
        count == exports.size
          and found == exports[..i]
          and old input.rest
            == leb128.encoding(count) + exports[..i].flat_map(export_bytes) + input.rest
      }
    }

    found.push(read_export(edit input))
  }

  found
}

fn read_export(edit input: Cursor) -> Export {
  claim every one: Export {
    if 0 <= one.offset <= 1 << 56 and (old input.rest).starts_with(export_bytes(one)) {
      succeeds and result == one and old input.rest == export_bytes(one) + input.rest
    }
  }

  name = read_name(edit input)
  Export { name, offset: input.varint_size() }
}

fn read_name(edit input: Cursor) -> Text {
  claim every name: Text {
    if (old input.rest).starts_with(name_bytes(name)) {
      succeeds and result == name and old input.rest == name_bytes(name) + input.rest
    }
  }

  copy (input.length_prefixed().utf8() else fail NotText {})
}

pub spec fn Symbols.is_good(self, image_size: Int) -> Bool {
  opaque

  are_distinct(@imports) and are_good_exports(@exports, image_size)
}

// Whether each export is in range, and has a name of its own.
pub spec fn are_good_exports(exports: [Export], size: Int) -> Bool {
  every j, later in exports {
    0 <= later.offset <= size and every i in 0..j { exports[i].name != later.name }
  }
}

pub spec fn addresses_at(exports: [Export], base: u64) -> SpecMap<Text, u64> {
  claim every name: Text {
    result.get(name)
      == if exports.first_where(one => one.name == name) is some(one) {
        u64.of(base + one.offset)
      } else {
        none
      }
  }

  first = exports.first() else return SpecMap<Text, u64>()
  later = addresses_at(exports[1..], base)
  address = u64.of(base + first.offset) else return later.without(first.name)
  later.with_entry(first.name, address)
}

pub spec fn are_distinct(names: [Text]) -> Bool {
  every j, later in names {
    every i in 0..j { names[i] != later }
  }
}

pub spec fn Symbols.is_stored_as(self, table: [u8]) -> Bool {
  if @imports.is_empty() and @exports.is_empty() { return table.is_empty() }
  size = table.size - 8
  size >= 0
    and table[..size] == imports_bytes(@imports) + exports_bytes(@exports)
    and table.load_le64(size) == size
}

spec fn has_sizes(exports: [Export]) -> Bool {
  every one in exports { 0 <= one.offset <= 1 << 56 }
}

spec fn imports_bytes(names: [Text]) -> List<u8> {
  leb128.encoding(names.size) + names.flat_map(name_bytes)
}

spec fn exports_bytes(exports: [Export]) -> List<u8> {
  leb128.encoding(exports.size) + exports.flat_map(export_bytes)
}

spec fn export_bytes(one: Export) -> List<u8> {
  name_bytes(one.name) + leb128.encoding(max(one.offset, 0))
}

spec fn name_bytes(name: Text) -> List<u8> { leb128.encoding(name.size) + name.bytes }
