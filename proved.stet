// Laws about several calls. This file is only here for its proofs, and users can't import it.

import ./src/image { Image }
import ./src/placement { Placement }

pub type Event = touch(Size) | drop(Size) | drop_all

// A page that's fixed on demand is identical to one that's fixed at load time, whatever was touched
// and dropped before it. It's never refused if the image can be loaded.
pub fn on_demand_matches_load(image: Image, base: u64, history: [Event], page: Size) -> Bool {
  require page < image.page_count
  claim result

  loaded = image.load(base) catch _ { return true }
  var placement = Placement.new(Frozen.of(image), base)
  for event in history {
    invariant identical(placement.image.value, image) and placement.base == base

    match event {
      :touch(other) => if other < image.page_count {
        placement.page_in(other) catch _ { return false }
      }
      :drop(other) => _ = placement.drop_page(other)
      :drop_all => placement.drop_all()
    }
  }

  placement.page_in(page) catch _ { return false }
  on_demand = placement.get(page) else return false
  start = page * image.page_size()
  on_demand == loaded[start..start + image.page_size()]
}
