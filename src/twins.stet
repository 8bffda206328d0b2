// Processes are twins if they have the same libraries with exports, in the same order and at the
// same bases. Each name then has the same supplier in both, so a report or an exit only has to look
// it up for one of them.

part of suppliers

// This compares at most `limit` libraries, and returns false if there are more.
pub fn Suppliers.are_twins(self, one: ProcessId, other: ProcessId, limit: Int) -> Bool {
  claim if result { @has_same_names(one, other) }

  ours = @scopes.get(one) else return false
  theirs = @scopes.get(other) else return false
  if ours.mapped.size != theirs.mapped.size or ours.mapped.size > limit { return false }
  for i in 0..ours.mapped.size {
    invariant every done in 0..i { ours.site_at(done) == theirs.site_at(done) }

    if ours.site_at(i) != theirs.site_at(i) { return false }
  }

  proof twins_agree(self, ours, theirs)
  true
}

// Gives all the processes that are twins the same one of them.
pub fn Suppliers.first_twins(self) -> Map<ProcessId, ProcessId> {
  claim @has_twins(result)

  var twins = Map<ProcessId, ProcessId>(), first_with = Map<List<Site>, ProcessId>()
  for process, scope in @scopes {
    invariant @has_twins(twins)
    invariant every layout, first in first_with {
      @scopes.get(first) is some(other) and other.has_layout(layout)
    }

    layout = List.filled_by(scope.mapped.size, i => scope.site_at(i))
    twin = first_with.get_or_insert(layout, process)
    proof twins_agree(self, scope, @scopes[twin])
    twins[process] = twin
  }

  twins
}

inline fn Scope.site_at(self, position: Size) -> Site {
  require position < @mapped.size

  Site { library: @mapped.key_at(position), base: @mapped.value_at(position).base }
}

// Whether a scope has just these libraries, in this order and at these bases.
spec fn Scope.has_layout(self, layout: [Site]) -> Bool {
  layout.size == @mapped.size and every i, entry in @mapped.entry_list() {
    layout[i] == Site { library: entry.key, base: entry.value.base }
  }
}

// Whether each process in the map has the same names as the twin that it's given.
pub spec fn Suppliers.has_twins(self, twins: Map<ProcessId, ProcessId>) -> Bool {
  every process: ProcessId {
    if twins.get(process) is some(twin) { @has_same_names(process, twin) }
  }
}

pub spec fn Suppliers.has_same_names(self, one: ProcessId, other: ProcessId) -> Bool {
  every name: Text { @known_to(one).get(name) == @known_to(other).get(name) }
}
