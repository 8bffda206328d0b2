// For the report: how the addresses of a page's imports divide the users at each base.

import ./report { User }
import ./suppliers { Suppliers }

// `groups` has the users that share each copy, by their positions. `libraries` has the suppliers of
// the names that they differ on, in order. Both are empty if the users at each base agree.
pub data Split { groups: List<List<Size>> = [], libraries: List<Size> = [] }

// Says of each name whether any two users at one base differ on it. No other can split a page.
pub fn find_contested(suppliers: Suppliers, users: [User], names: [Text]) -> List<Bool> {
  claim result.size == names.size
  claim every number, name in names { result[number] or neighbors_agree(suppliers, users, name) }

  if names.is_empty() { return [] }
  by_base = neighbors(users)
  names.map(name => by_base.any(same => differ_on(suppliers, same, name)))
}

// Returns the users at each base that has more than one.
fn neighbors(users: [User]) -> List<List<User>> {
  claim every one in users {
    every other in users {
      one == other
        or one.base != other.base
        or any same in result { same.has(one) and same.has(other) }
    }
  }

  by_base = users.group_by(user => user.base)
  by_base.values().filter(same => same.size > 1)
}

// Divides the users of a page. `imports` are its names' numbers, and `contested` is from
// `find_contested`.
pub fn split_page(
  suppliers: Suppliers,
  users: [User],
  writers: [Size],
  names: [Text],
  imports: [Size],
  contested: [Bool],
) -> Split {
  proved require contested.size == names.size and every number in imports { number < names.size }
  proved require every number, name in names {
    contested[number] or neighbors_agree(suppliers, users, name)
  }

  claim divides(result.groups, suppliers, users, writers, imports.map(number => names[number]))
  claim if imports.is_empty() { result.groups.is_empty() }

  numbers = Set.of(imports.filter(number => contested[number])).into_list()
  prove every number in imports { numbers.has(number) or not contested[number] }
  prove every number in numbers { imports.has(number) }
  chosen = numbers.map(number => names[number])
  spec all = imports.map(number => names[number])
  prove every name in all { chosen.has(name) or neighbors_agree(suppliers, users, name) }
  prove every one in users {
    every other in users {
      are_alike(suppliers, one, other, chosen) == are_alike(suppliers, one, other, all)
    }
  }

  split(suppliers, users, writers, chosen)
}

// Divides the users who aren't writers by their bases, and by their addresses for some names.
fn split(suppliers: Suppliers, users: [User], writers: [Size], names: [Text]) -> Split {
  claim divides(result.groups, suppliers, users, writers, names)
  claim if names.is_empty() { result.groups.is_empty() }

  if names.is_empty() { return Split {} }
  written = Set.of(writers)
  sharers = List.filled_by(users.size, i => Size(i)).filter(position => not written.has(position))
  libraries = suppliers_at_odds(suppliers, sharers.map(position => users[position]), names)
  if libraries.is_empty() { return Split {} }
  Split { groups: group_by_view(suppliers, users, sharers, names), libraries }
}

fn group_by_view(
  suppliers: Suppliers,
  users: [User],
  sharers: [Size],
  names: [Text],
) -> List<List<Size>> {
  proved require every position in sharers { position < users.size }
  claim every a in sharers {
    every b in sharers {
      (any group in result { group.has(a) and group.has(b) })
        == are_alike(suppliers, users[a], users[b], names)
    }
  }

  views = users.map(user => view_of(suppliers, user, names))

  groups = sharers.group_by(position => views[position])
  prove every a in sharers { groups.get(views[a]) is some(group) and group.has(a) }
  groups.values()
}

// A missing name is none, which is the same for all who lack it.
fn view_of(suppliers: Suppliers, user: User, names: [Text]) -> (u64, List<u64?>) {
  (user.base, names.map(name => suppliers.address_of(user.process, name)))
}

// Wherever the users at one base differ on a name, this has the libraries that supply it to them.
fn suppliers_at_odds(suppliers: Suppliers, users: [User], names: [Text]) -> List<Size> {
  claim if result.is_empty() {
    every name in names { neighbors_agree(suppliers, users, name) }
  }

  by_base = neighbors(users)
  var libraries = Set<Size>()
  for done, name in names {
    invariant if libraries.is_empty() {
      every i in 0..done { neighbors_agree(suppliers, users, names[i]) }
    }

    spec was_empty = libraries.is_empty()
    for seen, same in by_base {
      invariant if libraries.is_empty() {
        was_empty and every i in 0..seen { all_agree(suppliers, by_base[i], name) }
      }

      if differ_on(suppliers, same, name) { add_suppliers(suppliers, same, name, edit libraries) }
    }
  }

  libraries.into_list().sorted()
}

fn add_suppliers(suppliers: Suppliers, users: [User], name: Text, edit libraries: Set<Size>) {
  claim if libraries.is_empty() {
    (old libraries).is_empty() and all_agree(suppliers, users, name)
  }

  for done, user in users {
    invariant if libraries.is_empty() {
      (old libraries).is_empty()
        and every i in 0..done { not suppliers.known_to(users[i].process).has(name) }
    }

    if suppliers.find(user.process, name) is some(supplier) { libraries.add(supplier.library) }
  }
}

fn differ_on(suppliers: Suppliers, users: [User], name: Text) -> Bool {
  claim result == not all_agree(suppliers, users, name)

  first = users.first() else return false
  address = suppliers.address_of(first.process, name)
  users[1..].any(user => suppliers.address_of(user.process, name) != address)
}

// Whether a name has the same address for two users, or is missing for both.
pub spec fn agree(suppliers: Suppliers, one: User, other: User, name: Text) -> Bool {
  suppliers.known_to(one.process).get(name) == suppliers.known_to(other.process).get(name)
}

spec fn are_alike(suppliers: Suppliers, one: User, other: User, names: [Text]) -> Bool {
  one.base == other.base and every name in names { agree(suppliers, one, other, name) }
}

spec fn all_agree(suppliers: Suppliers, users: [User], name: Text) -> Bool {
  every one in users {
    every other in users { agree(suppliers, one, other, name) }
  }
}

// Whether the users at each base agree on a name.
pub spec fn neighbors_agree(suppliers: Suppliers, users: [User], name: Text) -> Bool {
  every one in users {
    every other in users { one.base != other.base or agree(suppliers, one, other, name) }
  }
}

pub spec fn are_together(groups: [List<Size>], a: Int, b: Int) -> Bool {
  groups.is_empty() or any group in groups { group.has(a) and group.has(b) }
}

// Whether two users who aren't writers are in one group exactly when they have one base and agree
// on each name. With no groups, all those at one base have to agree.
pub spec fn divides(
  groups: [List<Size>],
  suppliers: Suppliers,
  users: [User],
  writers: [Size],
  names: [Text],
) -> Bool {
  opaque

  every a, one in users {
    every b, other in users {
      if not writers.has(a)
          and not writers.has(b)
          and (one.base == other.base or not groups.is_empty()) {
        are_together(groups, a, b) == are_alike(suppliers, one, other, names)
      }
    }
  }
}

pub proof fn together_agree(
  groups: [List<Size>],
  suppliers: Suppliers,
  users: [User],
  writers: [Size],
  names: [Text],
  a: Size,
  b: Size,
) {
  require divides(groups, suppliers, users, writers, names), are_together(groups, a, b)
  require a < users.size, b < users.size, not writers.has(a), not writers.has(b)
  require users[a].base == users[b].base
  claim are_alike(suppliers, users[a], users[b], names)
}
