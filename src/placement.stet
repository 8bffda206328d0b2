// An image at one base address. Its fixed pages depend on nothing else, so all the processes that
// have the image there can share one Placement. The pages are kept in Frames, and each call has to
// be given the same ones.

import idmap { Id }
import ./frames { Frame, Frames }
import ./image { BrokenChain, Image }

// `fixed` has each page's frame, if it has one. It starts from the last page, since data follows
// code in most libraries, and only grows as far as it's used, so a new placement costs nothing.
pub type Placement {
  pub readonly image: Frozen<Image>,
  pub readonly base: u64,
  fixed: List<Frame?> = [],
} where image.fits_at(base)

pub type PlacementId = Id<Placement>

pub fn Placement.new(take image: Frozen<Image>, base: u64) -> Placement {
  require image.fits_at(base)
  claim result.fixed.is_empty()

  Placement { image, base }
}

// Returns a page's frame, and fixes the page first if it hasn't one. A page without pointers is the
// same at every base, so it gets none, and is read straight from the image.
pub inline fn Placement.page_in(edit self, page: Size, edit frames: Frames) -> Frame?
    fails BrokenChain {
  require page < @image.page_count
  tested claim if (old self).is_valid(old frames) {
    @is_valid(frames) and succeeds == @image.is_sound_page(page)
  }

  claim if succeeds {
    result == if @image.has_pointers(page) { @fixed[@entry_of(page)] } else { none }
  }

  claim if succeeds { (result is not none) == @image.has_pointers(page) }

  if not @image.has_pointers(page) { return none }
  if @fixed.get(@entry_of(page)) is some(entry) and entry is some(frame) { return frame }
  @fix(page, edit frames)
}

fn Placement.fix(edit self, page: Size, edit frames: Frames) -> Frame fails BrokenChain {
  require page < @image.page_count, @image.has_pointers(page)

  frame = frames.allocate(@image.page_bits)
  @image.fix_page(page, @base, edit frames.bytes(frame, @image.page_size())) catch broken {
    frames.release(frame, @image.page_bits)
    fail broken
  }

  entry = @entry_of(page)
  @fixed.grow_to(entry + 1, none)
  @fixed[entry] = frame
  frame
}

// Returns whether the page had been fixed.
pub fn Placement.drop_page(edit self, page: Size, edit frames: Frames) -> Bool {
  edit entry = @fixed.get(@entry_of(page)) else return false
  frames.release(entry.take() else return false, @image.page_bits)
  true
}

pub fn Placement.drop_all(edit self, edit frames: Frames) {
  for entry in @fixed.take() {
    if entry is some(frame) { frames.release(frame, @image.page_bits) }
  }
}

fn Placement.entry_of(self, page: Size) -> Int { @image.page_count - 1 - page }

// Whether no page in memory is stale, partly fixed, or fixed for another base, and none is in a
// frame that could be given to another.
pub spec fn Placement.is_valid(self, frames: Frames) -> Bool {
  if not frames.is_valid() or frames.used_count < @fixed.count(entry => entry is not none) {
    return false
  }

  every page in 0..@image.page_count {
    if @fixed.get(@entry_of(page)) is some(entry) and entry is some(frame) {
      frames.is_in_use(frame, @image.page_size())
        and @image.is_fixed_page(page, @base, frames.bytes(frame, @image.page_size()))
    }
  }
}
