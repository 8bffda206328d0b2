// Why it's enough to ask the leaders about the deciders.

part of splitting

// What holds of the leaders holds of all the users.
proof fn leaders_decide(
  suppliers: Suppliers,
  users: [User],
  asked: [User],
  names: [Text],
  deciders: [Size?],
) {
  require can_decide(deciders, suppliers, asked, names)
  require every user in users {
    any leader in asked {
      leader.base == user.base and suppliers.has_same_names(user.process, leader.process)
    }
  }

  claim can_decide(deciders, suppliers, users, names)
}

// Two users agree on a page's names exactly when they agree on their deciders.
proof fn deciders_suffice(
  suppliers: Suppliers,
  users: [User],
  names: [Text],
  deciders: [Size?],
  imports: [Size],
  numbers: [Size],
  one: User,
  other: User,
) {
  require can_decide(deciders, suppliers, users, names), users.has(one), users.has(other)
  require every number in imports {
    number < names.size
      and if deciders[number] is some(decider) { numbers.has(decider) } else { true }
  }

  require every decider in numbers {
    decider < names.size and any number in imports { deciders[number] == decider }
  }

  claim are_alike(suppliers, one, other, numbers.map(number => names[number]))
    == are_alike(suppliers, one, other, imports.map(number => names[number]))

  if one.base == other.base {
    prove (every number in numbers { agree(suppliers, one, other, names[number]) })
      == (every number in imports { agree(suppliers, one, other, names[number]) })
  }
}
