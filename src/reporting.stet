// Makes a pager's report, and says what it means for one to be true.

part of pager

// Says which pages of each library can still be shared, and by whom.
pub fn Pager.report(self) -> Report {
  claim result.libraries.size == @libraries.all.values.size
  claim every library, described in result.libraries { @is_described(library, described) }

  // Users who are said to share a page see the same bytes in it.
  claim every library, described in result.libraries { @sharers_agree(library, described) }

  twins = @linker.suppliers.first_twins()
  var users = @find_users()
  spec found = users
  var libraries = List<LibraryReport>()
  for i, library in @libraries.all.values {
    invariant libraries.size == i
      and every done, described in libraries { @is_described(done, described) }
    invariant users.size == found.size
      and every later in i..users.size { users[later] == found[later] }

    described = report.describe(
      library.name,
      library.image.value,
      users[i].take(),
      @linker.suppliers,
      twins,
      @libraries.all.values,
    )
    prove @is_described(i, described)
    libraries.push(described)
  }

  prove every library, described in libraries { @sharers_agree(library, described) } by {
    described_sharers_agree(self, library, described)
  }

  Report { libraries }
}

// Returns the users of each library.
fn Pager.find_users(self) -> List<List<Writes>> {
  claim result.size == @libraries.all.values.size
  claim every library, found in result {
    (every one in found { @is_user(library, one) })
      and found.size == @mapping_count(library, @processes.all.values.size)
  }

  claim every id: MappingId {
    if seat_of(@processes.all, id) is some(seat) { is_listed(result, id.process, seat) }
  }

  var users = List.filled(@libraries.all.size(), List<Writes>())
  for position, process in @processes.all.values {
    invariant every library, found in users {
      (every one in found { @is_user(library, one) })
        and found.size == @mapping_count(library, position)
    }

    invariant every id: MappingId {
      if seat_of(@processes.all, id) is some(seat)
          and @processes.all.position_of(id.process) < position {
        is_listed(users, id.process, seat)
      }
    }

    owner = @processes.all.id_at(position)
    for k, mapping in process.mappings {
      invariant every library, found in users {
        (every one in found { @is_user(library, one) })
          and found.size
            == @mapping_count(library, position)
              + process.mappings[..k].count(other => other.library == library)
      }

      invariant every id: MappingId {
        if seat_of(@processes.all, id) is some(seat)
            and (@processes.all.position_of(id.process) < position
              or (id.process == owner
                and process.position_of(id.serial) is some(done)
                and done < k)) {
          is_listed(users, id.process, seat)
        }
      }

      prove @libraries.seats.get(mapping.id(owner)) == mapping.seat()
      user = User { process: owner, name: process.name, base: mapping.base }
      writes = Writes { user, pages: mapping.written.keys() }
      prove @is_user(mapping.library, writes)
      users[mapping.library].push(writes)
    }
  }

  users
}

// Whether a report lists just the mappings of a library, and the pages that each has written to.
spec fn Pager.is_described(self, library: Int, described: LibraryReport) -> Bool {
  listed = @libraries.all.values.get(library) else return false
  described.name == listed.name
    and described.covers(listed.image.value)
    and described.is_in_order()
    and described.follows_addresses(listed.image.value, @linker.suppliers)
    and described.users.size == @mapping_count(library, @processes.all.values.size)
    and (every position, user in described.users {
      @processes.all.get(user.process) is some(owner)
        and owner.name == user.name
        and any mapping in owner.mappings {
          mapping.library == library
            and mapping.base == user.base
            and described.has_writer(Size(position), mapping.written.keys())
        }
    })
    and every id: MappingId {
      if seat_of(@processes.all, id) is some(seat) and seat.site.library == library {
        any user in described.users { user.process == id.process and user.base == seat.site.base }
      }
    }
}

spec fn Pager.sharers_agree(self, library: Int, described: LibraryReport) -> Bool {
  listed = @libraries.all.values.get(library) else return false
  bits = listed.image.page_bits
  every run in described.runs {
    every i, one in described.users {
      every j, other in described.users {
        if described.can_share(run, i, j) {
          every offset in run.first_page << bits..(run.first_page + run.page_count) << bits {
            @byte_at(one.process, one.base + offset) == @byte_at(other.process, other.base + offset)
          }
        }
      }
    }
  }
}

// How many times the first few processes have mapped a library.
spec fn Pager.mapping_count(self, library: Int, process_count: Int) -> Int {
  @processes.all.values[..process_count.clamp(0, @processes.all.values.size)].sum(
    process => process.mappings.count(mapping => mapping.library == library)
  )
}

spec fn Pager.is_user(self, library: Int, writes: Writes) -> Bool {
  @processes.all.get(writes.user.process) is some(owner)
    and owner.name == writes.user.name
    and any mapping in owner.mappings {
      mapping.library == library
        and mapping.base == writes.user.base
        and writes.pages == mapping.written.keys()
    }
}

spec fn is_listed(users: [List<Writes>], process: ProcessId, seat: Seat) -> Bool {
  seat.site.library < users.size and any one in users[seat.site.library] {
    one.user.process == process and one.user.base == seat.site.base
  }
}
