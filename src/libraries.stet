// A pager's libraries, and the fixed pages that its processes share. Those with imports are in
// linker.stet.

must only panic explicitly

import idmap { Id, IdMap }
import ./frames { Frame, Frames }
import ./image { BrokenChain, Image }
import ./placement { FixedPage, Placement, PlacementId, keeps_all }
import ./process { MappingId, Seat, Site }

// Libraries are never removed, so each keeps its position in `all`. For proofs, `seats` says which
// placement each mapping uses.
pub type Libraries {
  pub readonly all: IdMap<Library> = IdMap.new(),
  placements: IdMap<Placement> = IdMap.new(),
  pub readonly frames: Frames<FixedPage> = Frames.new(),
  pub readonly seats: ProofOnly<SpecMap<MappingId, Seat>> = proof_only(SpecMap<MappingId, Seat>()),
}
  // No page in memory is stale, partly fixed, or fixed for another base.
  claim every id: PlacementId {
    if @placements.get(id) is some(placement) { placement.id == id and placement.is_valid(@frames) }
  }
  // Each mapping's placement is of its own library, at its own base.
  claim every user: MappingId {
    if @seats.get(user) is some(seat) {
      seat.site.library < @all.values.size
        and @all.values[seat.site.library].placements.get(seat.site.base) is some(shared)
        and shared.placement == seat.placement
        and seat.page_bits == @all.values[seat.site.library].image.page_bits
        and seat.end
          == seat.site.base + (@all.values[seat.site.library].image.page_count << seat.page_bits)
    }
  }
  claim every position, library in @all.values {
    every base: u64 {
      if library.placements.get(base) is some(shared) {
        @placements.get(shared.placement) is some(placement)
          and placement.base == base
          and placement.library == position
          and identical(placement.image.value, library.image.value)
          and shared.users == user_count(@seats, shared.placement)
      }
    }
  }
  // Nothing is kept for nobody.
  claim every id: PlacementId {
    if @placements.has(id) { user_count(@seats, id) > 0 }
  }
  claim every frame: Frame {
    if @frames.owners.get(frame) is some(owner) { @placements.has(owner.placement) }
  }

// An id only has a meaning in the pager that returned it.
pub type LibraryId = Id<Library>

pub type Library {
  internal readonly name: Text,
  internal readonly image: Frozen<Image>,
  placements: Map<u64, Shared> = Map(),
}

// A placement lasts as long as some mapping uses it.
type Shared { placement: PlacementId, users: Size }

pub fn Libraries.new() -> Libraries {
  claim result.seats.is_empty() and result.all.values.is_empty()

  Libraries {}
}

pub fn Libraries.add(edit self, name: Str, take image: Frozen<Image>) -> LibraryId {
  claim identical(@seats, old @seats) and identical(@frames, old @frames)
  claim @keeps_libraries(old self)
  claim @all.get(result) is some(library) and identical(library.image, image)

  @all.add(Library { name, image })
}

pub inline fn Libraries.at(self, library: Size) -> read Library {
  proved require library < @all.values.size

  @all.values[library]
}

// Adds a user to a library's placement at a base, which is made if it's the first.
pub fn Libraries.join(edit self, site: Site, user: ProofOnly<MappingId>) -> PlacementId {
  require site.library < @all.values.size, @all.values[site.library].image.fits_at(site.base)
  proved require not @seats.has(user)
  claim identical(
    @seats,
    (old @seats).with_entry(user, @all.values[site.library].seat(site, result)),
  )
  claim @keeps_libraries(old self) and identical(@frames, old @frames)

  edit found = @all.at(@all.id_at(site.library))
  edit shared = found.placements.get_or_insert_by(site.base, () => {
    Shared {
      placement: @placements.add_by(id => Placement.new(id, site.library, found.image, site.base)),
      users: 0,
    }
  })

  shared.users += 1
  placement = shared.placement
  @seats = proof_only(@seats.with_entry(user, @all.values[site.library].seat(site, placement)))
  placement
}

// Takes a user from a placement, and frees its pages if that was the last.
pub fn Libraries.leave(edit self, site: Site, user: ProofOnly<MappingId>) {
  proved require @seats.get(user) is some(seat) and seat.site == site
  claim identical(@seats, (old @seats).without(user))
  claim @keeps_libraries(old self)

  @seats = proof_only(@seats.without(user))
  edit by_base = @all.at(@all.id_at(site.library)).placements
  edit shared = by_base.get(site.base) else never
  shared.users -= 1
  if shared.users == 0 {
    placement = shared.placement
    _ = by_base.swap_remove(site.base)
    @placements.at(placement).drop_all(edit @frames)
    _ = @placements.remove(placement)
  }
}

// Returns a page's frame, or none if it has no pointers. No other page leaves memory.
pub inline fn Libraries.page_in(
  edit self,
  placement: PlacementId,
  page: Size,
  user: ProofOnly<MappingId>,
) -> Frame? fails BrokenChain {
  spec seat = (old @seats)[user]
  spec image = (old @all).values[seat.site.library].image.value
  proved require @seats.has(user) and seat.placement == placement and page < image.page_count
  proved require image.page_imports(page).is_empty()
  claim identical(@seats, old @seats) and identical(@all, old @all)
  claim keeps_all(old @frames, @frames, placement)
  claim succeeds == image.is_sound_page(page)
  claim if succeeds { (result is not none) == image.has_chain(page) }
  claim if succeeds and result is some(frame) {
    @frames.owners.has(frame)
      and image.is_fixed_page(page, seat.site.base, [], @frames.contents(frame))
  }

  @placements.at(placement).page_in(page, edit @frames)
}

pub fn Libraries.is_fixed(self, placement: PlacementId, page: Size) -> Bool {
  claim result == @has_page(placement, page)

  @placements.get(placement) is some(found) and found.find_frame(page) is not none
}

pub fn Libraries.drop_page(
  edit self,
  placement: PlacementId,
  page: Size,
  user: ProofOnly<MappingId>,
) -> Bool {
  proved require @seats.get(user) is some(seat) and seat.placement == placement
  claim identical(@seats, old @seats) and identical(@all, old @all)
  claim @frames.used_count == old @frames.used_count - Int(result)
  claim result == (old self).has_page(placement, page) and not @has_page(placement, page)

  @placements.at(placement).drop_page(page, edit @frames)
}

pub fn Libraries.drop_all(edit self) {
  claim identical(@seats, old @seats) and identical(@all, old @all)
  claim @frames.used_count == 0

  for position in 0..@placements.size() {
    invariant identical(@seats, old @seats) and identical(@all, old @all)
    invariant every id: PlacementId { @placements.has(id) == (old @placements).has(id) }
    invariant every id: PlacementId {
      if @placements.get(id) is some(placement) {
        placement.is_valid(@frames) and placement.is_like((old @placements).at(id))
      }
    }

    invariant every frame: Frame {
      if @frames.owners.get(frame) is some(owner) {
        @placements.has(owner.placement) and @placements.position_of(owner.placement) >= position
      }
    }

    @placements.at(@placements.id_at(position)).drop_all(edit @frames)
  }
}

pub spec fn Libraries.has_page(self, id: PlacementId, page: Int) -> Bool {
  @placements.get(id) is some(placement) and placement.frame_of(page) is not none
}

// Whether each library that there was has the same id, position, name and image.
pub spec fn Libraries.keeps_libraries(self, before: Libraries) -> Bool {
  before.all.values.size <= @all.values.size
    and (every position, library in before.all.values {
      @all.values[position].name == library.name
        and identical(@all.values[position].image, library.image)
    })
    and every id: LibraryId {
      if before.all.has(id) {
        @all.has(id) and @all.position_of(id) == before.all.position_of(id)
      }
    }
}

spec fn user_count(seats: SpecMap<MappingId, Seat>, placement: PlacementId) -> Int {
  seats.entry_list().count(entry => entry.value.placement == placement)
}

internal spec fn Library.seat(self, site: Site, placement: PlacementId) -> Seat {
  require @image.fits_at(site.base)

  end = u64(site.base + (@image.page_count << @image.page_bits))
  Seat { site, end, placement, page_bits: @image.page_bits }
}
