// A pager's libraries, and the fixed pages that its processes share.

import idmap { Id, IdMap }
import ./frames { Frame, Frames }
import ./image { BrokenChain, Image }
import ./placement { FixedPage, Placement, PlacementId }

// Libraries are never removed, so each keeps its position in `all`.
pub type Libraries {
  pub readonly all: IdMap<Library> = IdMap.new(),
  placements: IdMap<Placement> = IdMap.new(),
  pub readonly frames: Frames<FixedPage> = Frames.new(),
}

// An id only has a meaning in the pager that returned it.
pub type LibraryId = Id<Library>

pub type Library {
  internal readonly name: Text,
  internal readonly image: Frozen<Image>,
  placements: Map<u64, Shared> = Map(),
}

// A placement lasts as long as some mapping uses it.
type Shared { placement: PlacementId, users: Size }

pub fn Libraries.new() -> Libraries { Libraries {} }

pub fn Libraries.add(edit self, name: Str, take image: Image) -> LibraryId {
  @all.add(Library { name, image: Frozen.of(image) })
}

pub inline fn Libraries.at(self, library: Size) -> read Library { @all.values[library] }

// Adds a user to a library's placement at a base, which is made if it's the first.
pub fn Libraries.join(edit self, library: Size, base: u64) -> PlacementId {
  edit found = @all.at(@all.id_at(library))
  edit shared = found.placements.get_or_insert_by(base, () => {
    Shared { placement: @placements.add_by(id => Placement.new(id, found.image, base)), users: 0 }
  })

  shared.users += 1
  shared.placement
}

// Takes a user from a placement, and frees its pages if that was the last.
pub fn Libraries.leave(edit self, library: Size, base: u64) {
  edit by_base = @all.at(@all.id_at(library)).placements
  edit shared = by_base.get(base) else panic("a mapping's placement is in its library")
  shared.users -= 1
  if shared.users == 0 {
    placement = shared.placement
    _ = by_base.swap_remove(base)
    @placements.at(placement).drop_all(edit @frames)
    _ = @placements.remove(placement)
  }
}

pub inline fn Libraries.page_in(edit self, placement: PlacementId, page: Size) -> Frame?
    fails BrokenChain {
  @placements.at(placement).page_in(page, edit @frames)
}

pub fn Libraries.drop_page(edit self, placement: PlacementId, page: Size) -> Bool {
  @placements.at(placement).drop_page(page, edit @frames)
}

pub fn Libraries.drop_all(edit self) {
  @placements.each((_, edit placement) => placement.drop_all(edit @frames))
}
