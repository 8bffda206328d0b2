// Lists the libraries that export each name, and finds the one that a process mapped first.
//
// Most names have only a few exporters, which are tried one by one. But a name from a template, or
// from a plug-in that's often rebuilt, can have thousands. Those after the first few are
// latecomers, and join the family of the name's first exporter. Such names come in batches, so a
// library is usually in few families, and a process can list its members of each as it maps them.
// The earliest of those is then likely to be the answer.

must only panic explicitly

import ./image { Image }

// A lookup tries this many of a name's exporters one by one.
const few = 4

// Libraries go by their positions in the pager.
pub type Exporters { by_name: Map<Text, List<Exporter>> = Map(), late: List<LateExports> = [] }
  claim are_indexed(@by_name, @late)

pub data Exporter { library: Size, offset: Size }

// The names to which one library is a latecomer. Each goes by its position in `by_name`.
data LateExports { offsets: Map<Size, Size> = Map(), families: Set<Size> = Set() }

// For each family, the positions of its libraries among those that one process has mapped.
pub type FamilyMembers = Map<Size, List<Size>>

pub fn Exporters.new() -> Exporters {
  claim result.library_count() == 0 and every name: Text { result.of(name).is_empty() }

  Exporters {}
}

pub fn Exporters.add_library(edit self, image: Image) {
  spec added = (old self).library_count()
  claim @library_count() == added + 1 and @keeps_families(old self)
  claim every name: Text {
    every one: Exporter {
      @of(name).has(one)
        == ((old self).of(name).has(one)
          or (one.library == added and image.export_offset(name) == one.offset))
    }
  }

  library = @late.size
  @late.push(LateExports {})
  for done, one in image.symbols.exports {
    invariant @late.size == library + 1
      and every i in 0..library { identical(@late[i], (old @late)[i]) }
    invariant are_indexed(@by_name, @late)
    invariant every name: Text {
      every other: Exporter {
        (@by_name.get(name) else []).has(other)
          == (((old @by_name).get(name) else []).has(other)
            or (other.library == library and any i in 0..done {
              image.symbols.exports[i].name == name
                and image.symbols.exports[i].offset == other.offset
            }))
      }
    }

    number = @by_name.position_or_insert(one.name, [])
    edit listed = @by_name.value_at(number)
    if listed.size >= few {
      @late[library].offsets[number] = one.offset
      @late[library].families.add(listed[0].library)
    }

    listed.push(Exporter { library, offset: one.offset })
  }
}

// Lists a process's latest library, which is at `position`, in each of its families.
pub fn Exporters.join_families(self, library: Size, position: Size, edit members: FamilyMembers) {
  proved require library < @library_count() and are_in_order(members, position)
  claim are_in_order(members, position + 1) and @is_listed(library, position, members)
  claim every family: Size {
    every member in (old members).get(family) else [] { (members.get(family) else []).has(member) }
  }

  joined = @late[library].families.keys()
  for done, family in joined {
    invariant are_in_order(members, position + 1)
    invariant every i in 0..done { (members.get(joined[i]) else []).has(position) }
    invariant every other: Size {
      every member in (old members).get(other) else [] { (members.get(other) else []).has(member) }
    }

    members.get_or_insert(family, []).push(position)
  }
}

// Returns the exporter of a name that's first among the keys of `mapped`, which are a process's
// libraries. If none is there, it returns any.
pub inline fn Exporters.earliest<T: Owned>(
  self,
  name: Text,
  mapped: Map<Size, T>,
  members: FamilyMembers,
) -> Exporter? {
  proved require @lists_all(mapped, members)
  claim if result is some(earliest) { @of(name).has(earliest) }
  claim every one in @of(name) {
    result is some(earliest) and rank(mapped, earliest) <= rank(mapped, one)
  }

  number = try @by_name.position(name)
  exporters = @by_name.value_at(number)
  prove is_indexed(exporters, number, @late)
  best = try exporters.first_items(few).min_by(one => rank(mapped, one))
  if exporters.size <= few { return best }
  family = exporters[0].library
  prove every i in few..exporters.size {
    rank(mapped, exporters[i]) == mapped.size
      or (members.get(family) else []).has(rank(mapped, exporters[i]))
  }

  positions = members.get(family) else return best
  for tried, position in positions {
    invariant every i in few..exporters.size {
      not positions[..tried].has(rank(mapped, exporters[i]))
    }

    if position >= rank(mapped, best) { break }

    // Most of this family lack the name, so it's quicker to go through those that have it.
    if tried == exporters.size { return exporters.min_by(one => rank(mapped, one)) }
    library = mapped.key_at(position)
    if @late[library].offsets.get(number) is some(offset) { return Exporter { library, offset } }
  }

  best
}

// A library that isn't mapped comes after all that are.
inline fn rank<T: Owned>(mapped: Map<Size, T>, exporter: Exporter) -> Int {
  mapped.position(exporter.library) else mapped.size
}

pub spec fn Exporters.of(self, name: Text) -> [Exporter] { @by_name.get(name) else [] }

pub spec fn Exporters.library_count(self) -> Int { @late.size }

// Whether each of a process's libraries is listed in all of its families, from the earliest on.
pub spec fn Exporters.lists_all<T: Owned>(
  self,
  mapped: Map<Size, T>,
  members: FamilyMembers,
) -> Bool {
  are_in_order(members, mapped.size) and every library: Size {
    if mapped.position(library) is some(position) { @is_listed(library, position, members) }
  }
}

spec fn Exporters.is_listed(self, library: Size, position: Int, members: FamilyMembers) -> Bool {
  library < @late.size and every family: Size {
    if @late[library].families.has(family) { (members.get(family) else []).has(position) }
  }
}

spec fn Exporters.keeps_families(self, before: Exporters) -> Bool {
  before.late.size <= @late.size
    and every i, exports in before.late { identical(@late[i], exports) }
}

spec fn are_in_order(members: FamilyMembers, limit: Int) -> Bool {
  every family: Size { are_rising(members.get(family) else [], limit) }
}

spec fn are_rising(positions: [Size], limit: Int) -> Bool {
  every j, later in positions {
    later < limit and every i in 0..j { positions[i] <= later }
  }
}

spec fn are_indexed(exporters: Map<Text, List<Exporter>>, late: [LateExports]) -> Bool {
  (every number, entry in exporters.entry_list() { is_indexed(entry.value, number, late) })
    and every exports in late {
      every number: Size { number < exporters.size or not exports.offsets.has(number) }
    }
}

// Whether each latecomer to a name has it among its late exports, and no library has it wrongly.
spec fn is_indexed(exporters: [Exporter], number: Int, late: [LateExports]) -> Bool {
  (every i, one in exporters {
    one.library < late.size
      and (i < few
        or (late[one.library].offsets.get(number) == one.offset
          and late[one.library].families.has(exporters[0].library)))
  })
    and every library, exports in late {
      if exports.offsets.get(number) is some(offset) {
        any one in exporters { one.library == library and one.offset == offset }
      }
    }
}
