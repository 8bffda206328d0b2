// Gives each mapping the copy of a page that has its own process's addresses for the imports.

must only panic explicitly

import ./copies { Copies, Recipe }
import ./frames { Frame }
import ./image { BrokenChain, Image, MissingName }
import ./process { Mapping, MappingId, ProcessId, Site }
import ./suppliers { Rebinding, Suppliers }

// Looking up a name takes about as long as comparing this many of two processes' mappings.
const mappings_per_lookup = 32

// `users_at` has the mappings of each library that has imports. For proofs, `sites` has them all.
pub type Linker {
  pub readonly suppliers: Suppliers = Suppliers.new(),
  pub readonly copies: Copies = Copies.new(),
  users_at: Map<Site, Set<MappingId>> = Map(),
  pub readonly sites: ProofOnly<SpecMap<MappingId, Site>> = proof_only(SpecMap<MappingId, Site>()),
}
  // Each copy has the bytes of its recipe, and is only held by mappings that match it.
  claim every frame: Frame {
    if @copies.recipe_of(frame) is some(recipe) {
      recipe.site.library < @suppliers.images.size
        and recipe.addresses.size > 0
        and @suppliers.images[recipe.site.library].is_fixed_page(
          recipe.page,
          recipe.site.base,
          recipe.addresses,
          @copies.frames.contents(frame),
        )
    }
  }
  claim every frame: Frame {
    every user: MappingId {
      if @copies.holds(user, frame) and @copies.recipe_of(frame) is some(recipe) {
        @sites.get(user) == recipe.site and has_addresses(@suppliers, user.process, recipe)
      }
    }
  }
  claim every user: MappingId {
    if @sites.get(user) is some(site) {
      site.library < @suppliers.images.size and @suppliers.images[site.library].fits_at(site.base)
    }
  }
  claim every site: Site {
    every user: MappingId {
      (@users_at.get(site) is some(users) and users.has(user))
        == (@sites.get(user) == site and @suppliers.images[site.library].has_imports())
    }
  }

pub fn Linker.new() -> Linker {
  claim result.sites.is_empty() and result.suppliers.images.is_empty()
  claim every process: ProcessId { result.suppliers.known_to(process).is_empty() }

  Linker {}
}

pub fn Linker.add_library(edit self, take image: Frozen<Image>) {
  claim identical(@copies, old @copies) and identical(@sites, old @sites)
  claim identical(@suppliers.images, old @suppliers.images + [image])
  claim every process: ProcessId {
    identical(@suppliers.known_to(process), (old @suppliers).known_to(process))
  }

  @suppliers.add_library(image)
}

pub fn Linker.join(edit self, user: MappingId, site: Site) {
  spec image = (old @suppliers).images[site.library].value
  proved require site.library < @suppliers.images.size and image.fits_at(site.base)
  proved require not @sites.has(user)
  claim identical(@copies, old @copies) and identical(@sites, (old @sites).with_entry(user, site))
  claim @suppliers.changes_only(user.process, old @suppliers)
  claim every name: Text {
    @suppliers.known_to(user.process).get(name)
      == ((old @suppliers).known_to(user.process).get(name)
        else image.exported_at(site.base).get(name))
  }

  @suppliers.add_mapping(user.process, site)
  if @suppliers.images[site.library].has_imports() {
    add_user(edit @users_at.get_or_insert(site, Set()), user, site)
  }

  @sites = proof_only(@sites.with_entry(user, site))
}

// A copy passes to the first user that matches it, so the newest goes first, as the likeliest to
// last. The rest are shuffled. If they had a regular order, exits in that order would pass the copy
// on every time. This way, n exits only do so about ln(n) times.
fn add_user(edit users: Set<MappingId>, user: MappingId, site: Site) {
  claim every other: MappingId {
    users.has(other) == (other == user or (old users).has(other))
  }

  users.add(user)
  swap_with_last(edit users, 0)
  if users.size > 2 {
    hash = ((user.process.number() ^ site.base) *% 0x9e37_79b9_7f4a_7c15) >> 32
    swap_with_last(edit users, 1 + Int(hash) % (users.size - 1))
  }
}

fn swap_with_last(edit users: Set<MappingId>, position: Size) {
  require position < users.size
  claim users.size == old users.size
  claim every other: MappingId { users.has(other) == (old users).has(other) }

  user = users.key_at(position)
  users.swap_remove(user)
  users.add(user)
}

// Takes a mapping away, and frees each copy that no other matches.
pub fn Linker.leave(edit self, user: MappingId, site: Site) {
  proved require @sites.get(user) == site
  claim identical(@suppliers, old @suppliers) and identical(@sites, (old @sites).without(user))
  claim @keeps_copies_of_others(user, old self)

  if @users_at.has(site) {
    pages = @copies.pages_of(user)
    for done, page in pages {
      invariant @has_same_users(old self) and @keeps_copies_of_others(user, old self)
      invariant every frame: Frame {
        if @copies.holds(user, frame) and @copies.recipe_of(frame) is some(recipe) {
          pages[done..].has(recipe.page)
        }
      }

      @let_go(user, page)
    }
  }

  @copies.forget(user)
  if edit @users_at.get(site) is some(users) {
    users.swap_remove(user)
    if users.is_empty() { @users_at.swap_remove(site) }
  }

  @sites = proof_only(@sites.without(user))
}

// Gives a process its new names once a mapping has left. Its other mappings let go of each copy
// that has an old address, and keep the rest.
pub fn Linker.rebind(
  edit self,
  process: ProcessId,
  mappings: [Mapping],
  take rebinding: Rebinding,
) {
  proved require rebinding.is_for(@suppliers, process)
  proved require every mapping in mappings { @sites.get(mapping.id(process)) == mapping.site() }
  proved require every user: MappingId {
    if user.process == process and @sites.has(user) {
      any mapping in mappings { mapping.serial == user.serial }
    }
  }

  proved require @has_distinct_sites(process)
  claim identical(@sites, old @sites) and @suppliers.changes_only(process, old @suppliers)
  claim identical(@suppliers.known_to(process), (old rebinding).after())

  if not rebinding.changes_nothing() {
    for done, mapping in mappings {
      invariant every i in 0..done { @is_ready(mappings[i].id(process), rebinding) }

      image = @suppliers.images[mapping.library]
      if image.has_imports() { @let_go_of_changed(mapping.id(process), rebinding) }
    }
  }

  prove every user: MappingId { user.process != process or @is_ready(user, rebinding) }
  @suppliers.rebind(process, rebinding)
}

fn Linker.let_go_of_changed(edit self, user: MappingId, rebinding: Rebinding) {
  proved require rebinding.is_for(@suppliers, user.process) and @has_distinct_sites(user.process)
  claim @has_same_users(old self) and @is_ready(user, rebinding)
  claim @holds_no_more(user.process, old self)

  pages = @copies.pages_of(user)
  for done, page in pages {
    invariant @has_same_users(old self) and @holds_no_more(user.process, old self)
    invariant every frame: Frame {
      if @copies.holds(user, frame) and @copies.recipe_of(frame) is some(recipe) {
        pages[done..].has(recipe.page)
          or not rebinding.changes_page(@suppliers.images[recipe.site.library].value, recipe.page)
      }
    }

    recipe = @copies.recipe(@copies.find_held(user, page) else continue)
    if rebinding.may_change(recipe.addresses)
        and rebinding.has_changed_import(@suppliers.images[recipe.site.library].value, page) {
      @let_go(user, page)
    }
  }
}

// If nobody else holds the copy, it passes to a mapping that matches it but hasn't touched it yet.
fn Linker.let_go(edit self, user: MappingId, page: Size) {
  claim @has_same_users(old self) and @keeps_copies_of_others(user, old self)
  claim every frame: Frame {
    if @copies.holds(user, frame) {
      (old @copies).holds(user, frame)
        and @copies.recipe_of(frame) == (old @copies).recipe_of(frame)
        and not @copies.holds_page(user, frame, page)
    }
  }

  claim if (old self).has_distinct_sites(user.process) { @holds_no_more(user.process, old self) }

  frame = @copies.find_held(user, page) else return
  if @copies.remove_holder(frame, user) { return }
  recipe = @copies.recipe(frame)
  page_bits = @suppliers.images[recipe.site.library].page_bits
  heir = @find_heir(recipe, user) else return @copies.remove(frame, page_bits)
  @copies.add_holder(frame, heir)
  _ = @copies.remove_holder(frame, user)
}

fn Linker.find_heir(self, recipe: Recipe, leaving: MappingId) -> MappingId? {
  proved require @suppliers.images.get(recipe.site.library) is some(listed)
    and listed.is_sound_page(recipe.page)
    and 0 < recipe.addresses.size
    and recipe.addresses.size == listed.page_imports(recipe.page).size
  proved require @matches(leaving, recipe)
  claim if result is some(heir) { heir != leaving and @matches(heir, recipe) }
  claim every user: MappingId {
    if user != leaving and @matches(user, recipe) { result is not none }
  }

  users = try @users_at.get(recipe.site)
  if users.size == 1 and users.has(leaving) { return none }
  image = @suppliers.images[recipe.site.library]
  numbers = image.imports_in(recipe.page) catch _ { never }

  // The import that ruled out one user is tried first on the next, since it will probably do so
  // again.
  var telling: Size = 0
  for user in users {
    invariant telling < numbers.size
    invariant every other: MappingId {
      if other != leaving and @matches(other, recipe) { _rest.has(other) }
    }

    if user == leaving
        or not @gives(user, image.symbols.imports[numbers[telling]], recipe.addresses[telling]) {
      continue
    }

    if @suppliers.are_twins(user.process, leaving.process, mappings_per_lookup * numbers.size) {
      return user
    }

    telling =
      @first_difference(user, image.symbols.imports, numbers, recipe.addresses) else return user
  }

  none
}

fn Linker.first_difference(
  self,
  user: MappingId,
  names: [Text],
  numbers: [Size],
  addresses: [u64],
) -> Size? {
  proved require numbers.size == addresses.size and every number in numbers { number < names.size }
  claim if result is some(i) { i < numbers.size }
  claim (result is none) == every i, number in numbers {
    @suppliers.known_to(user.process).get(names[number]) == addresses[i]
  }

  for i, number in numbers {
    if not @gives(user, names[number], addresses[i]) { return i }
  }

  none
}

fn Linker.gives(self, user: MappingId, name: Text, address: u64) -> Bool {
  @suppliers.address_of(user.process, name) == address
}

// Call this once all of a process's mappings have left.
pub fn Linker.remove_process(edit self, process: ProcessId) {
  proved require every user: MappingId { user.process != process or not @sites.has(user) }
  claim identical(@copies, old @copies) and identical(@sites, old @sites)
  claim @suppliers.changes_only(process, old @suppliers) and @suppliers.known_to(process).is_empty()

  @suppliers.remove_process(process)
}

// Returns a mapping's copy of a page, which is fixed first if need be, or none if the page has no
// imports. No other page leaves memory.
pub fn Linker.page_in(edit self, user: MappingId, site: Site, page: Size) -> Frame?
    fails BrokenChain | MissingName {
  spec image = (old @suppliers).images[site.library].value
  spec known = (old @suppliers).known_to(user.process)
  proved require @sites.get(user) == site and page < image.page_count
  claim @has_same_users(old self)
  claim every frame: Frame {
    if (old @copies).frames.owners.has(frame) {
      @copies.frames.owners.has(frame)
        and @copies.frames.contents(frame) == (old @copies).frames.contents(frame)
    }
  }

  claim if fails { not image.can_load_page(page, known) }
  claim if succeeds { (result is none) == image.page_imports(page).is_empty() }
  claim if succeeds and result is some(frame) {
    @copies.frames.owners.has(frame)
      and image.is_loaded_page(page, site.base, known, @copies.frames.contents(frame))
  }

  if @copies.find_held(user, page) is some(frame) { return frame }
  recipe = try @recipe_for(user, site, page)
  frame = @copies.find(recipe)
    else return @copies.add(recipe, @suppliers.images[site.library].value, user)
  @copies.add_holder(frame, user)
  frame
}

// Drops the copy that a mapping would use, and returns whether there was one.
pub fn Linker.drop_page(edit self, user: MappingId, site: Site, page: Size) -> Bool {
  proved require @sites.get(user) == site and page < @suppliers.images[site.library].page_count
  claim @has_same_users(old self)
  claim @copies.frames.used_count == old @copies.frames.used_count - Int(result)
  claim result == (old self).has_page(user, page) and not @has_page(user, page)
  claim if result { @suppliers.images[site.library].page_imports(page).size > 0 }

  if not @suppliers.images[site.library].has_imports() { return false }
  recipe = @recipe_for(user, site, page) catch _ { return false }
  frame = @copies.find(recipe else return false) else return false
  @copies.remove(frame, @suppliers.images[site.library].page_bits)
  true
}

pub fn Linker.drop_all(edit self) {
  claim @has_same_users(old self) and @copies.frames.used_count == 0

  @copies = Copies.new()
}

// Returns none for a page that has no imports.
fn Linker.recipe_for(self, user: MappingId, site: Site, page: Size) -> Recipe?
    fails BrokenChain | MissingName {
  spec image = @suppliers.images[site.library].value
  spec known = @suppliers.known_to(user.process)
  proved require @sites.get(user) == site and page < image.page_count
  claim if fails { not image.can_load_page(page, known) }
  claim if succeeds { (result is none) == image.page_imports(page).is_empty() }
  claim if succeeds and result is some(recipe) {
    recipe.page == page and image.is_sound_page(page) and @matches(user, recipe)
  }

  addresses = @suppliers.images[site.library].resolve(
    page,
    proof_only(known),
    name => @suppliers.address_of(user.process, name),
  )
  if addresses.is_empty() { none } else { Recipe { site, page, addresses } }
}

// Whether a mapping should have the copy with this recipe, if it hasn't written to the page.
pub spec fn Linker.matches(self, user: MappingId, recipe: Recipe) -> Bool {
  @sites.get(user) == recipe.site and has_addresses(@suppliers, user.process, recipe)
}

spec fn has_addresses(suppliers: Suppliers, process: ProcessId, recipe: Recipe) -> Bool {
  suppliers.images.get(recipe.site.library) is some(image)
    and image.resolves_to(recipe.page, suppliers.known_to(process), recipe.addresses)
}

// Whether the copy of a page that a mapping would use is in memory.
pub spec fn Linker.has_page(self, user: MappingId, page: Int) -> Bool {
  any frame: Frame {
    @copies.recipe_of(frame) is some(recipe) and recipe.page == page and @matches(user, recipe)
  }
}

// Whether a process has no library with pages twice at one base, where it would overlap itself.
pub spec fn Linker.has_distinct_sites(self, process: ProcessId) -> Bool {
  every one: MappingId {
    every other: MappingId {
      if one.process == process
          and other.process == process
          and @sites.get(one) is some(site)
          and @sites.get(other) == site {
        one == other or @suppliers.images[site.library].page_count == 0
      }
    }
  }
}

// Whether a process's mappings only hold copies that they held before.
spec fn Linker.holds_no_more(self, process: ProcessId, before: Linker) -> Bool {
  every user: MappingId {
    every frame: Frame {
      if user.process == process and @copies.holds(user, frame) {
        before.copies.holds(user, frame)
          and @copies.recipe_of(frame) == before.copies.recipe_of(frame)
      }
    }
  }
}

// Whether a mapping holds no copy that a rebinding would make wrong for it.
spec fn Linker.is_ready(self, user: MappingId, rebinding: Rebinding) -> Bool {
  every frame: Frame {
    if @copies.holds(user, frame) and @copies.recipe_of(frame) is some(recipe) {
      not rebinding.changes_page(@suppliers.images[recipe.site.library].value, recipe.page)
    }
  }
}

pub spec fn Linker.has_same_users(self, before: Linker) -> Bool {
  identical(@suppliers, before.suppliers) and identical(@sites, before.sites)
}

// Whether each copy that some other mapping matched is still in memory.
pub spec fn Linker.keeps_copies_of_others(self, leaving: MappingId, before: Linker) -> Bool {
  every frame: Frame {
    every user: MappingId {
      if user != leaving
          and before.copies.recipe_of(frame) is some(recipe)
          and before.matches(user, recipe) {
        @copies.recipe_of(frame) == recipe
      }
    }
  }
}
