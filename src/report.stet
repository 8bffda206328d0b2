// Which pages stayed shareable between processes. It doesn't depend on which are in memory now, so
// making a report touches no page.

import unicode
import ./image { Image }
import ./process { ProcessId }

// The libraries are in the order in which they were added.
pub data Report { libraries: List<LibraryReport> }

// The users are in order of base. The runs are in order too, and cover each page once.
pub data LibraryReport { name: Text, page_count: Size, users: List<User>, runs: List<Run> }

// A process that has the library. If it has it at two addresses, it's two users.
pub data User { process: ProcessId, name: Text, base: u64 }

// Neighboring pages that are shared in the same way. The writers have private copies of them, and
// are given by their positions in the library's `users`. Between them, all the users need `copies`
// copies of each page.
pub data Run {
  first_page: Size,
  page_count: Size,
  has_pointers: Bool,
  writers: List<Size>,
  copies: Int,
}

// Each user comes with the numbers of the pages that it has written to.
pub fn describe(name: Str, image: Image, take writes: List<(User, List<Size>)>) -> LibraryReport {
  writes.sort_by(((user, _)) => user.base)
  users = writes.map(((user, _)) => user)
  var writers_of = Map<Size, List<Size>>(), users_at = Map<u64, Int>()
  for position, (user, written) in writes {
    users_at.increment(user.base)
    for page in written { writers_of.get_or_insert(page, []).push(position) }
  }

  var runs = List<Run>()
  for page in 0..image.page_count {
    has_pointers = image.has_pointers(page)
    writers = writers_of.swap_remove(page) else []
    if edit runs.last() is some(run)
        and run.has_pointers == has_pointers
        and run.writers == writers {
      run.page_count += 1
    } else {
      shared_copies = if has_pointers {
        bases_still_shared(users_at, writers.map(position => users[position].base))
      } else {
        Int(writers.size < users.size)
      }

      copies = shared_copies + writers.size
      runs.push(Run { first_page: page, page_count: 1, has_pointers, writers, copies })
    }
  }

  LibraryReport { name, page_count: image.page_count, users, runs }
}

// Counts the bases that have a user who isn't a writer. The writers' bases are in order.
fn bases_still_shared(users_at: Map<u64, Int>, writer_bases: [u64]) -> Int {
  users_at.size
    - writer_bases.chunks_by(base => base).count(same => users_at.get(same[0]) == same.size)
}

// Divides the users into groups that each share one copy of a run's pages.
pub fn LibraryReport.groups(self, run: Run) -> List<List<User>> {
  writers = Set.of(run.writers)
  var groups = List<List<User>>()
  for position, user in @users {
    if writers.has(position) { continue }
    if edit groups.last() is some(group) and (not run.has_pointers or group[0].base == user.base) {
      group.push(user)
    } else {
      groups.push([user])
    }
  }

  groups + run.writers.map(position => [@users[position]])
}

// Returns how many pages of memory the library takes if every user touches all of it.
pub fn LibraryReport.pages_needed(self) -> Int { @runs.sum(run => run.page_count * run.copies) }

Report is Shown {
  fn text(self) -> Text { @libraries.map(library => library.text()).join("\n\n") }
}

LibraryReport is Shown {
  fn text(self) -> Text {
    var out = "{@name}: {@page_count.with_noun("page", "pages")}"
    if @users.is_empty() { return "{out}, not in use" }
    out.add(", taking {@pages_needed().with_commas()} in all")
    out.add(" ({(@page_count * @users.size).with_commas()} without sharing)")
    for neighbors in @users.chunks_by(user => user.base) {
      out.add("\n  at 0x{neighbors[0].base.hex(1)}: {neighbors.map(user => user.name).join(", ")}")
    }

    table = unicode.format_table(@runs.map(run => @row(run)), [])
    for line in table.lines() { out.add("\n  {line}") }
    out
  }
}

fn LibraryReport.row(self, run: Run) -> List<Text> {
  last_page = run.first_page + run.page_count - 1
  pages = if run.page_count == 1 {
    "page {last_page}"
  } else {
    "pages {run.first_page}-{last_page}"
  }

  where_shared = if run.has_pointers { "at the same address" } else { "at any address" }
  writers = run.writers.map(position => @users[position].name).join(", ")
  sharing = if run.writers.is_empty() {
    "shareable {where_shared}"
  } else if run.writers.size < @users.size {
    "private to {writers}, and otherwise shareable {where_shared}"
  } else {
    "private to {writers}"
  }

  [pages, run.copies.with_noun("copy", "copies"), sharing]
}
