// Takes a library out of a process that goes on running.

part of pager

// `still_imported` has the name of the library whose private page is in the way, and then that of
// its import.
pub type UnmapError = no_such_process | not_mapped | still_imported(Text, Text)

UnmapError is Shown {
  fn text(self) -> Text {
    match self {
      :no_such_process => "there's no such process"
      :not_mapped => "the process doesn't have that library at that base"
      :still_imported(library, name) =>
        "a private page of {printable(library)} still imports {printable(name)} from that library"
    }
  }
}

// Takes a library from a process, without touching any page. It frees that mapping's private pages,
// and each fixed page that no remaining mapping matches. If an empty library is at the base more
// than once, the latest mapping goes.
//
// Each name that it supplied passes to the earliest remaining mapping that exports it, or goes
// missing. A private page that stays is never changed, so this fails if an import in one still
// holds the address that its name would lose. If it fails, nothing changes.
pub fn Pager.unmap(edit self, process: ProcessId, library: LibraryId, base: u64) fails UnmapError {
  spec before = (old self).mappings_of(process)
  spec chosen = (old self).latest_mapping(process, library, base)
  claim never panics
  claim succeeds == (chosen is some(gone) and (old self).can_spare(process, gone))
  claim if fails { identical(self, old self) }
  claim if succeeds and chosen is some(gone) {
    @is_running(process) and identical(@mappings_of(process), without(before, gone))
  }

  claim if succeeds and chosen is some(gone) {
    every address: u64 {
      @byte_at(process, address)
        == if before[gone].base <= address < before[gone].end {
          none
        } else {
          (old self).byte_given(process, @known_to(process), address)
        }
    }
  }

  // An import in a private page that led to its supplier still does.
  claim every mapping in @mappings_of(process) {
    (old self).keeps_imports(mapping, (old self).known_to(process), @known_to(process))
  }

  claim @changes_only(process, old self)

  owner = @processes.all.get(process) else fail :no_such_process
  if not @libraries.all.has(library) { fail :not_mapped }
  wanted = Site { library: @libraries.all.position_of(library), base }
  position = owner.mappings.find_last_where(one => one.site() == wanted) else fail :not_mapped
  proof mappings_are_seated(self, process)
  rebinding = @linker.suppliers.plan_removal(process, owner.mappings, position)
  proof spared_unless_pinned(self, process, position, rebinding)
  @check_private_pages(owner.mappings, position, rebinding)

  @last_touch = none
  leaving = @processes.remove_mapping(process, position).id(process)
  @libraries.leave(wanted, proof_only(leaving))
  @linker.leave(leaving, wanted)
  @linker.rebind(process, @processes.all.at(process).mappings, rebinding)
  prove every mapping in @mappings_of(process) {
    (old self).keeps_imports(mapping, (old self).known_to(process), @known_to(process))
  } by {
    spared_keeps_imports(old self, process, position, mapping, @known_to(process))
  }

  proof sees_the_rest(self, old self, process, position)
  prove every other: ProcessId { other == process or @is_unchanged_for(other, old self) } by {
    sees_same(self, old self, other)
  }
}

// Fails if a mapping that stays has a private page with an import that would be left behind.
fn Pager.check_private_pages(self, mappings: [Mapping], leaving: Size, rebinding: Rebinding)
    fails UnmapError {
  proved require every mapping in mappings { @is_seated(mapping) }
  claim never panics
  claim fails
    == any position, mapping in mappings { position != leaving and @is_pinned(mapping, rebinding) }

  if rebinding.changes_nothing() { return }
  for position, mapping in mappings {
    library = @libraries.at(mapping.library)
    if position == leaving or not library.image.has_imports() { continue }
    for page, frame in mapping.written {
      prove mapping.written.get(page) == frame and @is_seated(mapping)
      prove page < library.image.page_count
        and @processes.frames.contents(frame).size == 1 << library.image.page_bits
      bytes = @processes.frames.bytes(frame, library.image.page_size())
      if rebinding.stranded_import(library.image.value, page, bytes) is some(name) {
        fail :still_imported(library.name, name)
      }
    }
  }
}

// The position of a process's latest mapping of a library at a base.
spec fn Pager.latest_mapping(self, process: ProcessId, library: LibraryId, base: u64) -> Int? {
  if not @libraries.all.has(library) { return none }
  @mappings_of(process).find_last_where(
    mapping => mapping.library == @libraries.all.position_of(library) and mapping.base == base
  )
}

// Whether each import that holds its supplier's address, in a private page of one of a process's
// other mappings, has the same address without this one.
spec fn Pager.can_spare(self, process: ProcessId, position: Int) -> Bool {
  opaque

  require 0 <= position < @mappings_of(process).size

  staying = without(@mappings_of(process), position)
  known = @known_to(process)
  every mapping in staying {
    every page: Size {
      if mapping.written.get(page) is some(frame)
          and @image_of(mapping) is some(image)
          and image.is_sound_page(page) {
        every nth, name in image.page_names(page) {
          if image.leads_to_supplier(page, nth, @processes.frames.contents(frame), known) {
            earliest_export(@linker.suppliers.images, staying, name) == known.get(name)
          }
        }
      }
    }
  }
}

// Whether each import in a mapping's private pages that leads to its supplier with one set of names
// does so with another.
spec fn Pager.keeps_imports(self, mapping: Mapping, before: Addresses, after: Addresses) -> Bool {
  image = @image_of(mapping) else return false
  every page: Size {
    if mapping.written.get(page) is some(frame) and image.is_sound_page(page) {
      every nth in 0..image.page_names(page).size {
        if image.leads_to_supplier(page, nth, @processes.frames.contents(frame), before) {
          image.leads_to_supplier(page, nth, @processes.frames.contents(frame), after)
        }
      }
    }
  }
}

spec fn Pager.is_pinned(self, mapping: Mapping, rebinding: Rebinding) -> Bool {
  image = @image_of(mapping) else return false
  any page: Size {
    mapping.written.get(page) is some(frame)
      and rebinding.strands(image, page, @processes.frames.contents(frame))
  }
}

spec fn Pager.image_of(self, mapping: Mapping) -> Image? {
  (try @libraries.all.values.get(mapping.library)).image.value
}

spec fn Pager.is_seated(self, mapping: Mapping) -> Bool {
  @image_of(mapping) is some(image)
    and image.fits_at(mapping.base)
    and mapping.end == mapping.base + (image.page_count << image.page_bits)
    and every page: Size {
      if mapping.written.get(page) is some(frame) {
        page < image.page_count and @processes.frames.contents(frame).size == 1 << image.page_bits
      }
    }
}
