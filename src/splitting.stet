// For the report: how the addresses of a page's imports divide the users at each base.

import ./report { User }
import ./suppliers { Suppliers }

// `groups` has the users that share each copy, by their positions. `libraries` has the suppliers of
// the names that they differ on, in order. Both are empty if the users at each base agree.
pub data Split { groups: List<List<Size>> = [], libraries: List<Size> = [] }

// Says of each name whether any two users at one base differ on it. No other can split a page.
pub fn find_contested(suppliers: Suppliers, users: [User], names: [Text]) -> List<Bool> {
  claim result.size == names.size
  claim every number, name in names {
    result[number] or every one in users {
      every other in users { one.base != other.base or agree(suppliers, one, other, name) }
    }
  }

  by_base = users.group_by(user => user.base).values().filter(same => same.size > 1)
  names.map(name => by_base.any(same => differ_on(suppliers, same, name)))
}

// Divides the users who aren't writers by their bases, and by their addresses for some names.
pub fn split(suppliers: Suppliers, users: [User], writers: [Size], names: [Text]) -> Split {
  claim divides(result.groups, suppliers, users, writers, names)

  if names.is_empty() { return Split {} }
  written = Set.of(writers)
  sharers = List.filled_by(users.size, i => Size(i)).filter(position => not written.has(position))
  libraries = suppliers_at_odds(suppliers, sharers.map(position => users[position]), names)
  if libraries.is_empty() { return Split {} }
  groups = sharers.group_by(position => view_of(suppliers, users[position], names))
  Split { groups: groups.values(), libraries }
}

// A missing name is none, which is the same for all who lack it.
fn view_of(suppliers: Suppliers, user: User, names: [Text]) -> (u64, List<u64?>) {
  (user.base, names.map(name => suppliers.address_of(user.process, name)))
}

// Wherever the users at one base differ on a name, this has the libraries that supply it to them.
fn suppliers_at_odds(suppliers: Suppliers, users: [User], names: [Text]) -> List<Size> {
  var libraries = Set<Size>()
  for _, same in users.group_by(user => user.base) {
    for name in names {
      if not differ_on(suppliers, same, name) { continue }
      libraries.extend(same.filter_map(user => suppliers.find(user.process, name)?.library))
    }
  }

  libraries.into_list().sorted()
}

fn differ_on(suppliers: Suppliers, users: [User], name: Text) -> Bool {
  first = users.first() else return false
  address = suppliers.address_of(first.process, name)
  users[1..].any(user => suppliers.address_of(user.process, name) != address)
}

// Whether a name has the same address for two users, or is missing for both.
pub spec fn agree(suppliers: Suppliers, one: User, other: User, name: Text) -> Bool {
  suppliers.known_to(one.process).get(name) == suppliers.known_to(other.process).get(name)
}

pub spec fn are_together(groups: [List<Size>], a: Int, b: Int) -> Bool {
  groups.is_empty() or any group in groups { group.has(a) and group.has(b) }
}

// Whether two users who aren't writers are in one group exactly when they have one base and agree
// on each name. With no groups, all those at one base have to agree.
pub spec fn divides(
  groups: [List<Size>],
  suppliers: Suppliers,
  users: [User],
  writers: [Size],
  names: [Text],
) -> Bool {
  every a, one in users {
    every b, other in users {
      if not writers.has(a)
          and not writers.has(b)
          and (one.base == other.base or not groups.is_empty()) {
        are_together(groups, a, b)
          == (one.base == other.base and every name in names { agree(suppliers, one, other, name) })
      }
    }
  }
}
