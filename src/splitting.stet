// For the report: how the addresses of a page's imports divide a library's users into groups.
//
// Two users who haven't written to a page share it if they have the same view of it, which is their
// base and their address for each name that it imports. Looking up every name for every user and
// page would be slow, so the groups are found in four steps.
//
// Once for each library, `find_contest` cuts down who has to be asked, and about what:
// 1. Twins at one base agree on every name, so the first of them is their leader, and answers for
//    all.
// 2. A name that leaders at one base differ on makes a division of them. Names with the same
//    division split a page in the same way, so the first of them is their decider, and stands for
//    all. The other names split nothing, and have no decider.
//
// Then for each page, `split_page` uses that contest:
// 3. It replaces the page's names with their deciders, which usually leaves few or none.
// 4. It leaves out the page's writers. If the rest still differ on a decider at some base, it
//    groups them by their leaders' views of the deciders. Otherwise the page isn't split.

part proofs/splitting

import ./process { ProcessId }
import ./report { User }
import ./suppliers { Suppliers }

// `groups` has the users that share each copy, by their positions. `libraries` has the suppliers of
// the names that they differ on, in order. Both are empty if the users at each base agree.
pub data Split { groups: List<List<Size>> = [], libraries: List<Size> = [] }

// What can split a library's pages: each user's leader, and each imported name's decider, if it has
// one. Both are given by position.
pub data Contest { leaders: List<Size> = [], deciders: List<Size?> = [] }

// For each leader: the first that it agrees with on a name, and the library that supplies it.
data Division { firsts: List<Size>, libraries: List<Size?> }

pub fn find_contest(
  suppliers: Suppliers,
  twins: Map<ProcessId, ProcessId>,
  users: [User],
  names: [Text],
) -> Contest {
  proved require suppliers.has_twins(twins)
  claim result.is_true(suppliers, users, names)

  if names.is_empty() { return Contest {} }
  leaders = first_equals(users.map(user => (user.base, twins.get(user.process) else user.process)))
  prove can_lead(leaders, suppliers, users)
  asked = leaders_of(users, leaders, List.filled_by(users.size, i => Size(i)))
  deciders = find_deciders(suppliers, asked, names)
  proof leaders_decide(suppliers, users, asked, names, deciders)
  Contest { leaders, deciders }
}

// The users here are the leaders.
fn find_deciders(suppliers: Suppliers, users: [User], names: [Text]) -> List<Size?> {
  claim can_decide(result, suppliers, users, names)

  by_base = neighbors(users)
  var deciders = List<Size?>(), first_with = Map<Division, Size>()
  for number, name in names {
    invariant deciders.size == number
    invariant every division, first in first_with {
      first < names.size and division.is_true(suppliers, users, names[first])
    }

    if by_base.any(same => differ_on(suppliers, same, name)) {
      division = division_by(suppliers, users, name)
      first = first_with.get_or_insert(division, number)
      prove first < names.size and division.is_true(suppliers, users, names[first])
      prove decides(first, suppliers, users, names, number)
      deciders.push(first)
    } else {
      prove neighbors_agree(suppliers, users, name)
      deciders.push(none)
    }
  }

  deciders
}

fn division_by(suppliers: Suppliers, users: [User], name: Text) -> Division {
  claim result.is_true(suppliers, users, name)

  found = users.map(user => (user.base, suppliers.find(user.process, name)))
  Division {
    firsts: first_equals(found.map(((base, supplier)) => (base, supplier?.address))),
    libraries: found.map(((_, supplier)) => supplier?.library),
  }
}

// Divides the users of a page. `names` are the library's, and `imports` has the positions there of
// the page's own.
pub fn split_page(
  suppliers: Suppliers,
  users: [User],
  writers: [Size],
  names: [Text],
  imports: [Size],
  contest: Contest,
) -> Split {
  proved require contest.is_true(suppliers, users, names)
  proved require every number in imports { number < names.size }
  claim divides(result.groups, suppliers, users, writers, imports.map(number => names[number]))
  claim if imports.is_empty() { result.groups.is_empty() }

  numbers = Set.of(imports.filter_map(number => contest.deciders[number])).into_list()
  prove every number in imports {
    if contest.deciders[number] is some(decider) { numbers.has(decider) }
  }

  chosen = numbers.map(number => names[number])
  spec all = imports.map(number => names[number])
  prove every one in users {
    every other in users {
      are_alike(suppliers, one, other, chosen) == are_alike(suppliers, one, other, all)
    }
  } by {
    deciders_suffice(suppliers, users, names, contest.deciders, imports, numbers, one, other)
  }

  split(suppliers, users, contest.leaders, writers, chosen)
}

// Divides the users who aren't writers by their bases, and by their addresses for some names.
fn split(
  suppliers: Suppliers,
  users: [User],
  leaders: [Size],
  writers: [Size],
  names: [Text],
) -> Split {
  proved require names.is_empty() or can_lead(leaders, suppliers, users)
  claim divides(result.groups, suppliers, users, writers, names)
  claim if names.is_empty() { result.groups.is_empty() }

  if names.is_empty() { return Split {} }
  written = Set.of(writers)
  sharers = List.filled_by(users.size, i => Size(i)).filter(position => not written.has(position))
  prove every position in 0..users.size { writers.has(position) or sharers.has(position) }
  libraries = suppliers_at_odds(suppliers, leaders_of(users, leaders, sharers), names)
  if libraries.is_empty() {
    prove every a in sharers {
      every b in sharers {
        users[a].base != users[b].base
          or are_alike(suppliers, users[leaders[a]], users[leaders[b]], names)
      }
    }

    prove every a in sharers {
      every b in sharers {
        users[a].base != users[b].base or are_alike(suppliers, users[a], users[b], names)
      }
    }

    return Split {}
  }

  Split { groups: group_by_view(suppliers, users, leaders, sharers, names), libraries }
}

// Groups the sharers, which are the positions of the users who aren't writers.
fn group_by_view(
  suppliers: Suppliers,
  users: [User],
  leaders: [Size],
  sharers: [Size],
  names: [Text],
) -> List<List<Size>> {
  proved require can_lead(leaders, suppliers, users)
  proved require every position in sharers { position < users.size }
  claim every a in sharers {
    every b in sharers {
      (any group in result { group.has(a) and group.has(b) })
        == are_alike(suppliers, users[a], users[b], names)
    }
  }

  // Nothing is looked up for the others, since they go by their leaders.
  views = first_equals(List.filled_by(users.size, position => {
    view_of(suppliers, users[position], if leaders[position] == position { names } else { [] })
  }))

  prove every a in sharers {
    every b in sharers {
      (views[leaders[a]] == views[leaders[b]])
        == are_alike(suppliers, users[leaders[a]], users[leaders[b]], names)
    }
  }

  groups = sharers.group_by(position => views[leaders[position]])
  prove every a in sharers {
    groups.get(views[leaders[a]]) is some(group) and group.has(a)
  }

  groups.values()
}

// A missing name is none, which is the same for all who lack it.
fn view_of(suppliers: Suppliers, user: User, names: [Text]) -> (u64, List<u64?>) {
  (user.base, names.map(name => suppliers.address_of(user.process, name)))
}

// Wherever the users at one base differ on a name, this has the libraries that supply it to them.
fn suppliers_at_odds(suppliers: Suppliers, users: [User], names: [Text]) -> List<Size> {
  claim if result.is_empty() {
    every name in names { neighbors_agree(suppliers, users, name) }
  }

  by_base = neighbors(users)
  var libraries = Set<Size>()
  for done, name in names {
    invariant if libraries.is_empty() {
      every i in 0..done { neighbors_agree(suppliers, users, names[i]) }
    }

    spec was_empty = libraries.is_empty()
    for seen, same in by_base {
      invariant if libraries.is_empty() {
        was_empty and every i in 0..seen { all_agree(suppliers, by_base[i], name) }
      }

      if differ_on(suppliers, same, name) { add_suppliers(suppliers, same, name, edit libraries) }
    }
  }

  libraries.into_list().sorted()
}

fn add_suppliers(suppliers: Suppliers, users: [User], name: Text, edit libraries: Set<Size>) {
  claim if libraries.is_empty() {
    (old libraries).is_empty() and all_agree(suppliers, users, name)
  }

  for done, user in users {
    invariant if libraries.is_empty() {
      (old libraries).is_empty()
        and every i in 0..done { not suppliers.known_to(users[i].process).has(name) }
    }

    if suppliers.find(user.process, name) is some(supplier) { libraries.add(supplier.library) }
  }
}

// Returns, for each item, the position of the first that's equal to it.
fn first_equals<T: Key + Copy + Owned>(items: [T]) -> List<Size> {
  claim result.size == items.size
  claim every i, first in result { first < items.size and items[first] == items[i] }
  claim every i, one in items {
    every j, other in items { (result[i] == result[j]) == (one == other) }
  }

  var firsts = List<Size>(), seen = Map<T, Size>()
  for position, item in items {
    invariant firsts.size == position and every i, first in firsts { seen.get(items[i]) == first }
    invariant every key, first in seen { first < items.size and items[first] == key }

    firsts.push(seen.get_or_insert(item, position))
  }

  firsts
}

// Returns the leaders of the users at some positions, once each.
fn leaders_of(users: [User], leaders: [Size], positions: [Size]) -> List<User> {
  proved require every position in positions {
    position < leaders.size and leaders[position] < users.size
  }

  claim every position in positions { result.has(users[leaders[position]]) }

  distinct = Set.of(positions.map(position => leaders[position])).into_list()
  distinct.map(leader => users[leader])
}

// Returns the users at each base that has more than one.
fn neighbors(users: [User]) -> List<List<User>> {
  claim every one in users {
    every other in users {
      one == other
        or one.base != other.base
        or any same in result { same.has(one) and same.has(other) }
    }
  }

  by_base = users.group_by(user => user.base)
  by_base.values().filter(same => same.size > 1)
}

fn differ_on(suppliers: Suppliers, users: [User], name: Text) -> Bool {
  claim result == not all_agree(suppliers, users, name)

  first = users.first() else return false
  address = suppliers.address_of(first.process, name)
  users[1..].any(user => suppliers.address_of(user.process, name) != address)
}

// Whether a name has the same address for two users, or is missing for both.
pub spec fn agree(suppliers: Suppliers, one: User, other: User, name: Text) -> Bool {
  suppliers.known_to(one.process).get(name) == suppliers.known_to(other.process).get(name)
}

spec fn are_alike(suppliers: Suppliers, one: User, other: User, names: [Text]) -> Bool {
  one.base == other.base and every name in names { agree(suppliers, one, other, name) }
}

spec fn all_agree(suppliers: Suppliers, users: [User], name: Text) -> Bool {
  every one in users {
    every other in users { agree(suppliers, one, other, name) }
  }
}

// Whether the users at each base agree on a name.
pub spec fn neighbors_agree(suppliers: Suppliers, users: [User], name: Text) -> Bool {
  every one in users {
    every other in users { one.base != other.base or agree(suppliers, one, other, name) }
  }
}

pub spec fn Contest.is_true(self, suppliers: Suppliers, users: [User], names: [Text]) -> Bool {
  can_decide(@deciders, suppliers, users, names)
    and (names.is_empty() or can_lead(@leaders, suppliers, users))
}

// Whether each user's leader has its base and its names, and is its own leader.
spec fn can_lead(leaders: [Size], suppliers: Suppliers, users: [User]) -> Bool {
  leaders.size == users.size and every position, leader in leaders {
    leader < users.size
      and leaders[leader] == leader
      and users[leader].base == users[position].base
      and suppliers.has_same_names(users[position].process, users[leader].process)
  }
}

spec fn can_decide(deciders: [Size?], suppliers: Suppliers, users: [User], names: [Text]) -> Bool {
  deciders.size == names.size
    and every number, decider in deciders { decides(decider, suppliers, users, names, number) }
}

// Whether users at one base agree on a name exactly when they do on its decider, or always if it
// has none.
spec fn decides(
  decider: Size?,
  suppliers: Suppliers,
  users: [User],
  names: [Text],
  number: Int,
) -> Bool {
  name = names.get(number) else return false
  first = decider else return neighbors_agree(suppliers, users, name)
  first < names.size and every one in users {
    every other in users {
      one.base != other.base
        or agree(suppliers, one, other, name) == agree(suppliers, one, other, names[first])
    }
  }
}

spec fn Division.is_true(self, suppliers: Suppliers, users: [User], name: Text) -> Bool {
  @firsts.size == users.size and every a, one in users {
    every b, other in users {
      (@firsts[a] == @firsts[b]) == (one.base == other.base and agree(suppliers, one, other, name))
    }
  }
}

pub spec fn are_together(groups: [List<Size>], a: Int, b: Int) -> Bool {
  groups.is_empty() or any group in groups { group.has(a) and group.has(b) }
}

// Whether two users who aren't writers are in one group exactly when they have one base and agree
// on each name. With no groups, all those at one base have to agree.
pub spec fn divides(
  groups: [List<Size>],
  suppliers: Suppliers,
  users: [User],
  writers: [Size],
  names: [Text],
) -> Bool {
  opaque

  every a, one in users {
    every b, other in users {
      if not writers.has(a)
          and not writers.has(b)
          and (one.base == other.base or not groups.is_empty()) {
        are_together(groups, a, b) == are_alike(suppliers, one, other, names)
      }
    }
  }
}

pub proof fn together_agree(
  groups: [List<Size>],
  suppliers: Suppliers,
  users: [User],
  writers: [Size],
  names: [Text],
  a: Size,
  b: Size,
) {
  require divides(groups, suppliers, users, writers, names), are_together(groups, a, b)
  require a < users.size, b < users.size, not writers.has(a), not writers.has(b)
  require users[a].base == users[b].base
  claim are_alike(suppliers, users[a], users[b], names)
}
