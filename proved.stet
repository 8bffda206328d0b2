// Laws about several calls. This file is only here for its claims, and users can't import it.

import idmap { Id }
import ./src/frames { Frames }
import ./src/image { Image, Pointer }
import ./src/placement { FixedPage, Placement }

pub type Event = touch(Size) | drop(Size) | drop_all

// A page that's fixed on demand is identical to one that's fixed at load time, whatever was touched
// and dropped before it. It's never refused if the image can be loaded.
pub fn on_demand_matches_load(image: Image, base: u64, history: [Event], page: Size) -> Bool {
  require page < image.page_count
  claim result

  loaded = image.load(base) catch _ { return true }
  var placement = Placement.new(Id.from_number<Placement>(0), 0, Frozen.of(image), base)
  var frames = Frames<FixedPage>.new()
  for event in history {
    invariant identical(placement.image.value, image) and placement.base == base
    invariant placement.is_valid(frames)

    match event {
      :touch(other) => if other < image.page_count {
        _ = placement.page_in(other, edit frames) catch _ { return false }
      }
      :drop(other) => _ = placement.drop_page(other, edit frames)
      :drop_all => placement.drop_all(edit frames)
    }
  }

  found = placement.page_in(page, edit frames) catch _ { return false }
  on_demand = if found is some(frame) {
    frames.bytes(frame, image.page_size())
  } else {
    image.stored_page(page)
  }

  start = page * image.page_size()
  on_demand == loaded[start..start + image.page_size()]
}

test "the law holds for a real image" (history: List<Event>) {
  pointers = [0, 8, 19, 48, 56].map(offset => Pointer { offset, target: 64 - offset })
  image = Image.build(List.filled_by(64, i => u8(i)), pointers, page_size: 16)
  nearby = history.map(event => match event {
    :touch(page) => Event.touch(page % 4)
    :drop(page) => Event.drop(page % 4)
    :drop_all => Event.drop_all
  })

  for page in 0..4 { expect on_demand_matches_load(image, 0x7001, nearby, page) }
}
