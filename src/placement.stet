// An image at one base address. Its fixed pages depend on nothing else, so all the processes that
// have the image there can share one Placement.

import ./image { BrokenChain, Image }
import ./page_table { PageTable }

pub type Placement { pub readonly image: Frozen<Image>, pub readonly base: u64, fixed: PageTable }
  where image.fits_at(base)
  // No page in memory is stale, partly fixed, or fixed for another base.
  claim every page: Size {
    if @fixed.get(page) is some(bytes) { @image.is_fixed_page(page, @base, bytes) }
  }

pub fn Placement.new(take image: Frozen<Image>, base: u64) -> Placement {
  require image.fits_at(base)
  claim result.fixed_count() == 0

  Placement { image, base, fixed: PageTable.new() }
}

// Returns a page, or none if it has to be fixed first. One without pointers is the same at every
// base, so it's read straight from the image.
pub fn Placement.get(self, page: Size) -> [u8]? {
  require page < @image.page_count
  claim if result is some(bytes) { @image.is_fixed_page(page, @base, bytes) }

  if not @image.has_pointers(page) { return @image.stored_page(page) }
  @fixed.get(page)
}

// Makes sure that `get` will find a page.
pub fn Placement.page_in(edit self, page: Size) fails BrokenChain {
  require page < @image.page_count
  claim succeeds == @image.is_sound_page(page)
  claim succeeds == (@get(page) is not none)

  if @get(page) is none { @fixed.put(page, @image.fixed_page(page, @base)) }
}

// Returns whether the page had been fixed.
pub fn Placement.drop_page(edit self, page: Size) -> Bool { @fixed.remove(page) }

pub fn Placement.drop_all(edit self) { @fixed = PageTable.new() }

pub fn Placement.fixed_count(self) -> Size { @fixed.count() }
