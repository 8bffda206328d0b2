// Takes a library out of a process that goes on running.

part of pager

// `still_imported` has the name of the library whose private page is in the way, and then that of
// its import.
pub type UnmapError = no_such_process | not_mapped | still_imported(Text, Text)

UnmapError is Shown {
  fn text(self) -> Text {
    match self {
      :no_such_process => "there's no such process"
      :not_mapped => "the process doesn't have that library at that base"
      :still_imported(library, name) =>
        "a private page of {printable(library)} still imports {printable(name)} from that library"
    }
  }
}

// Takes a library from a process, without touching any page. It frees that mapping's private pages,
// and each fixed page that no remaining mapping matches. If an empty library is at the base more
// than once, the latest mapping goes.
//
// Each name that it supplied passes to the earliest remaining mapping that exports it, or goes
// missing. A private page can't be fixed again without losing its writes, so this fails if that
// would change an import in another mapping's private page. If it fails, nothing changes.
pub fn Pager.unmap(edit self, process: ProcessId, library: LibraryId, base: u64) fails UnmapError {
  owner = @processes.all.get(process) else fail :no_such_process
  if not @libraries.all.has(library) { fail :not_mapped }
  wanted = Site { library: @libraries.all.position_of(library), base }
  position = owner.mappings.find_last_where(one => site_of(one) == wanted) else fail :not_mapped
  rebinding = @linker.suppliers.plan_removal(process, owner.mappings, position)
  @check_private_pages(owner.mappings, position, rebinding)

  @last_touch = none
  leaving = @processes.remove_mapping(process, position).id(process)
  @libraries.leave(wanted.library, base, proof_only(leaving))
  @linker.leave(leaving, wanted)
  @linker.rebind(process, @processes.all.at(process).mappings, rebinding)
}

// Fails if a mapping that stays has a private page with an import that would change.
fn Pager.check_private_pages(self, mappings: [Mapping], leaving: Size, rebinding: Rebinding)
    fails UnmapError {
  if rebinding.changes_nothing() { return }
  for position, mapping in mappings {
    library = @libraries.at(mapping.library)
    if position == leaving or not library.image.has_imports() { continue }
    for page, _ in mapping.written {
      if rebinding.changed_import(library.image.value, page) is some(name) {
        fail :still_imported(library.name, name)
      }
    }
  }
}
