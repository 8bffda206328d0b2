// Which pages stayed shareable between processes. It doesn't depend on which are in memory now, so
// making a report fixes no page. It only reads the chains of images that have imports.

import unicode
import ./image { Image }
import ./libraries { Library }
import ./escaping { printable }
import ./process { ProcessId }
import ./splitting { Contest, are_together }
import ./suppliers { Suppliers }

// The libraries are in the order in which they were added.
pub data Report { libraries: List<LibraryReport> }

// The users are in order of base. The runs are in order too, and cover each page once.
pub data LibraryReport { name: Text, page_count: Size, users: List<User>, runs: List<Run> }

// A process that has the library. If it has it at two addresses, it's two users.
pub data User { process: ProcessId, name: Text, base: u64 }

// Neighboring pages that are shared in the same way, and agree on having pointers and imports. The
// writers have private copies of them, and are given by their positions in the library's `users`.
// Between them, all the users need `copies` copies of each page.
//
// If other users at one base differ on the pages' imports, `split_by` names the libraries that
// supply those to them, and `split_groups` has the positions of the users of each shared copy.
// Otherwise both are empty.
pub data Run {
  first_page: Size,
  page_count: Size,
  has_pointers: Bool,
  writers: List<Size>,
  copies: Int,
  has_imports: Bool = false,
  split_by: List<Text> = [],
  split_groups: List<List<Size>> = [],
}

// A user, with the numbers of the pages that it has written to.
pub data Writes { user: User, pages: List<Size> }

// What a run says of pages that have imports.
data ImportSharing { split_by: List<Text> = [], split_groups: List<List<Size>> = [] }

pub fn describe(
  name: Str,
  image: Image,
  take writes: List<Writes>,
  suppliers: Suppliers,
  twins: Map<ProcessId, ProcessId>,
  libraries: [Library],
) -> LibraryReport {
  proved require suppliers.has_twins(twins)
  claim result.name == name and result.covers(image) and result.users.size == writes.size
  claim every position, user in result.users {
    any one in writes { one.user == user and result.has_writer(position, one.pages) }
  }

  claim every one in writes { result.users.has(one.user) }
  claim result.is_in_order() and result.follows_addresses(image, suppliers)

  writes.sort_by(one => one.user.base)
  users = writes.map(one => one.user)
  contest = splitting.find_contest(suppliers, twins, users, image.symbols.imports)
  var runs = find_runs(image, writes, users, suppliers, contest, libraries)
  count_copies(edit runs, users)
  prove every run in runs { lists_writers(run.writers, writes, run.first_page) }
  LibraryReport { name, page_count: image.page_count, users, runs }
}

// Each page extends the last run if it's shared in the same way, and otherwise starts a new one.
fn find_runs(
  image: Image,
  writes: [Writes],
  users: [User],
  suppliers: Suppliers,
  contest: Contest,
  libraries: [Library],
) -> List<Run> {
  require users.size == writes.size
  proved require contest.is_true(suppliers, users, image.symbols.imports)
  claim are_consecutive(result, image.page_count)
  claim every run in result { run.is_true(image, writes) }
  claim every run in result { run.follows_addresses(image, users, suppliers) }

  var writers_of = find_writers(writes), runs = List<Run>()
  spec all_writers = writers_of
  for page in 0..image.page_count {
    invariant are_consecutive(runs, page) and every run in runs { run.is_true(image, writes) }
    invariant every run in runs { run.follows_addresses(image, users, suppliers) }
    invariant every run in runs { run.has_imports or run.split_groups.is_empty() }
    invariant every later: Size {
      later < page or writers_of.get(later) == all_writers.get(later)
    }

    writers = writers_of.swap_remove(page) else []
    prove lists_writers(writers, writes, page)
    has_pointers = image.has_pointers(page)
    imports = import_sharing(image, page, writers, users, suppliers, contest, libraries)
    if edit runs.last() is some(last) and last.is_like(has_pointers, writers, imports) {
      last.page_count += 1
    } else {
      runs.push(start_run(page, has_pointers, writers, imports))
    }
  }

  runs
}

// Returns none for a page that has no imports, or whose chain is bad.
inline fn import_sharing(
  image: Image,
  page: Size,
  writers: [Size],
  users: [User],
  suppliers: Suppliers,
  contest: Contest,
  libraries: [Library],
) -> ImportSharing? {
  proved require page < image.page_count
    and contest.is_true(suppliers, users, image.symbols.imports)
  spec groups = result?.split_groups else []
  claim (result is not none) == (image.is_sound_page(page) and image.page_imports(page).size > 0)
  claim if image.is_sound_page(page) {
    splitting.divides(groups, suppliers, users, writers, image.page_names(page))
  }

  imports = image.imports_in(page) catch _ { return none }
  if imports.is_empty() { return none }
  split = splitting.split_page(suppliers, users, writers, image.symbols.imports, imports, contest)
  split_by = split.libraries.map(library => libraries[library].name)
  ImportSharing { split_by, split_groups: split.groups }
}

fn Run.is_like(self, has_pointers: Bool, writers: [Size], imports: ImportSharing?) -> Bool {
  if @has_pointers != has_pointers or @writers != writers { return false }
  sharing = imports else return not @has_imports
  @has_imports and @split_by == sharing.split_by and @split_groups == sharing.split_groups
}

// This leaves `copies` for count_copies.
inline fn start_run(
  page: Size,
  has_pointers: Bool,
  take writers: List<Size>,
  take imports: ImportSharing?,
) -> Run {
  run = Run { first_page: page, page_count: 1, has_pointers, writers, copies: 0 }
  sharing = take imports else return run
  Run { ..run, has_imports: true, split_by: sharing.split_by, split_groups: sharing.split_groups }
}

// Returns the positions of each page's writers.
fn find_writers(writes: [Writes]) -> Map<Size, List<Size>> {
  claim every page: Size { lists_writers(result.get(page) else [], writes, page) }

  var writers_of = Map<Size, List<Size>>()
  for position, one in writes {
    invariant every page: Size {
      lists_writers(writers_of.get(page) else [], writes[..position], page)
    }

    for done, written in one.pages {
      invariant every page: Size {
        every other: Size {
          (writers_of.get(page) else []).has(other)
            == ((other < position and writes[other].pages.has(page))
              or (other == position and one.pages[..done].has(page)))
        }
      }

      writers_of.get_or_insert(written, []).push(position)
    }
  }

  writers_of
}

fn count_copies(edit runs: [Run], users: [User]) {
  claim every i, run in runs { identical(run, Run { ..(old runs)[i], copies: run.copies }) }

  var users_at = Map<u64, Int>()
  for user in users { users_at.increment(user.base) }
  for edit run in runs {
    run.copies = run.shared_copies(users, users_at) + run.writers.size
  }
}

// Counts the copies of each page that are needed by the users who aren't writers.
fn Run.shared_copies(self, users: [User], users_at: Map<u64, Int>) -> Int {
  if not @split_groups.is_empty() {
    @split_groups.size
  } else if @has_pointers {
    bases_still_shared(users_at, @writers.map(position => users[position].base))
  } else {
    Int(@writers.size < users.size)
  }
}

// Counts the bases that have a user who isn't a writer. The writers' bases are in order.
fn bases_still_shared(users_at: Map<u64, Int>, writer_bases: [u64]) -> Int {
  users_at.size
    - writer_bases.chunks_by(base => base).count(same => users_at.get(same[0]) == same.size)
}

// Divides the users into groups that each share one copy of a run's pages.
pub fn LibraryReport.groups(self, run: Run) -> List<List<User>> {
  require every position in run.writers { position < @users.size }
  spec shared_count = result.size - run.writers.size
  claim shared_count >= 0
  claim if run.split_groups.is_empty() {
    @groups_sharers(run, result[..shared_count], @users.size)
  } else {
    shared_count == run.split_groups.size and every i, group in run.split_groups {
      result[i].size == group.size
        and every k, position in group { @users.get(position) == result[i][k] }
    }
  }

  claim every i, position in run.writers { result[shared_count + i] == [@users[position]] }

  private: List<List<User>> = run.writers.map(position => [@users[position]])
  if not run.split_groups.is_empty() {
    return run.split_groups.map(group => group.map(position => @users[position])) + private
  }

  writers = Set.of(run.writers)
  var groups = List<List<User>>()
  for position, user in @users {
    invariant @groups_sharers(run, groups, position)

    if writers.has(position) { continue }
    if edit groups.last() is some(group) and (not run.has_pointers or group[0].base == user.base) {
      group.push(user)
    } else {
      groups.push([user])
    }
  }

  groups + private
}

// Returns how many pages of memory the library needs if every user touches all of it. The pager may
// hold more, since a fixed page stays until it's dropped, even if all its users have written to it.
pub fn LibraryReport.pages_needed(self) -> Int { @runs.sum(run => run.page_count * run.copies) }

Report is Shown {
  fn text(self) -> Text { @libraries.map(library => library.text()).join("\n\n") }
}

LibraryReport is Shown {
  fn text(self) -> Text {
    var out = "{printable(@name)}: {@page_count.with_noun("page", "pages")}"
    if @users.is_empty() { return "{out}, not in use" }
    out.add(", taking {@pages_needed().with_commas()} in all")
    out.add(" ({(@page_count * @users.size).with_commas()} without sharing)")
    for neighbors in @users.chunks_by(user => user.base) {
      listed = neighbors.map(user => printable(user.name)).join(", ")
      out.add("\n  at 0x{neighbors[0].base.hex(1)}: {listed}")
    }

    table = unicode.format_table(@runs.map(run => @row(run)), [])
    for line in table.lines() { out.add("\n  {line}") }
    out
  }
}

fn LibraryReport.row(self, run: Run) -> List<Text> {
  last_page = run.first_page + run.page_count - 1
  pages = if run.page_count == 1 {
    "page {last_page}"
  } else {
    "pages {run.first_page}-{last_page}"
  }

  where_shared = if run.has_imports {
    "at the same address with the same imports"
  } else if run.has_pointers {
    "at the same address"
  } else {
    "at any address"
  }

  writers = run.writers.map(position => printable(@users[position].name)).join(", ")
  var sharing = if run.writers.is_empty() {
    "shareable {where_shared}"
  } else if run.writers.size < @users.size {
    "private to {writers}, and otherwise shareable {where_shared}"
  } else {
    "private to {writers}"
  }

  if not run.split_by.is_empty() {
    sharing.add(", split by {run.split_by.map(name => printable(name)).join(", ")}")
  }

  [pages, run.copies.with_noun("copy", "copies"), sharing]
}

// Whether the runs have each of an image's pages once, in order, and say what they hold.
internal spec fn LibraryReport.covers(self, image: Image) -> Bool {
  @page_count == image.page_count and are_consecutive(@runs, @page_count) and every run in @runs {
    (every writer in run.writers { writer < @users.size })
      and every page in run.first_page..run.first_page + run.page_count {
        run.describes_page(image, page)
      }
  }
}

internal spec fn LibraryReport.is_in_order(self) -> Bool {
  every j, later in @users {
    every i in 0..j { @users[i].base <= later.base }
  }
}

// Whether a user is given as a writer of just these pages.
internal spec fn LibraryReport.has_writer(self, position: Size, pages: [Size]) -> Bool {
  every run in @runs {
    every page: Size {
      if run.first_page <= page < run.first_page + run.page_count {
        run.writers.has(position) == pages.has(page)
      }
    }
  }
}

spec fn Run.is_true(self, image: Image, writes: [Writes]) -> Bool {
  @page_count > 0 and every page in @first_page..@first_page + @page_count {
    @describes_page(image, page) and lists_writers(@writers, writes, page)
  }
}

// Whether a run says rightly that a page has pointers, and imports in a sound chain.
spec fn Run.describes_page(self, image: Image, page: Int) -> Bool {
  @has_pointers == image.has_chain(page)
    and @has_imports == (image.is_sound_page(page) and image.page_imports(page).size > 0)
}

internal spec fn LibraryReport.follows_addresses(self, image: Image, suppliers: Suppliers) -> Bool {
  every run in @runs { run.follows_addresses(image, @users, suppliers) }
}

// Whether two users at one base, who aren't writers, are put together exactly when they agree on
// each of a sound page's names.
internal spec fn Run.follows_addresses(
  self,
  image: Image,
  users: [User],
  suppliers: Suppliers,
) -> Bool {
  every page in @first_page..@first_page + @page_count {
    not image.is_sound_page(page)
      or splitting.divides(@split_groups, suppliers, users, @writers, image.page_names(page))
  }
}

spec fn lists_writers(writers: [Size], writes: [Writes], page: Int) -> Bool {
  every position: Size {
    writers.has(position) == (position < writes.size and writes[position].pages.has(page))
  }
}

spec fn are_consecutive(runs: [Run], page_count: Int) -> Bool {
  end_of(runs, runs.size) == page_count and every i, run in runs {
    run.page_count > 0
      and run.first_page == end_of(runs, i)
      and run.first_page + run.page_count <= page_count
  }
}

// The page after the first `count` runs.
spec fn end_of(runs: [Run], count: Int) -> Int {
  if runs.get(count - 1) is some(last) { last.first_page + last.page_count } else { 0 }
}

// Whether the report says that the users at two positions can share a run's pages.
internal spec fn LibraryReport.can_share(self, run: Run, a: Int, b: Int) -> Bool {
  0 <= a < @users.size
    and 0 <= b < @users.size
    and not run.writers.has(a)
    and not run.writers.has(b)
    and (not run.has_pointers or @users[a].base == @users[b].base)
    and are_together(run.split_groups, a, b)
}

// Whether some groups have each of the first few users who isn't a writer, in order, and a new
// group starts exactly where a user can't share with the one before.
pub spec fn LibraryReport.groups_sharers(self, run: Run, groups: [List<User>], count: Int) -> Bool {
  if not 0 <= count <= @users.size { return false }
  sharers =
    range_list(0, count).filter(position => not run.writers.any(writer => writer == position))
  groups.flat_map(group => group) == sharers.map(position => @users[position])
    and (every group in groups {
      group.size > 0 and every user in group { not run.has_pointers or user.base == group[0].base }
    })
    and every i in 1..groups.size {
      run.has_pointers and groups[i - 1][0].base != groups[i][0].base
    }
}
