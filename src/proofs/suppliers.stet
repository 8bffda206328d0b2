// Lemmas about which of a process's mappings is the earliest to export a name.

part of suppliers

// A name has the address that its exporter with the earliest mapping gives it.
proof fn supplier_is_listed(suppliers: Suppliers, scope: Scope, name: Text) {
  spec exporters = suppliers.exporters.of(name)

  require scope.is_valid(suppliers.images, suppliers.exporters)

  claim every one in exporters {
    if scope.mapped.get(one.library) is some(first) {
      first.exported.get(name) is some(address) and address == first.base + one.offset
    }
  }

  claim every entry in scope.mapped.entry_list() {
    if entry.value.exported.has(name) {
      any one in exporters { one.library == entry.key }
    }
  } by {
    if suppliers.images[entry.key].export_offset(name) is some(offset) {
      prove exporters.has(Exporter { library: entry.key, offset: Size(offset) })
    }
  }
}

pub proof fn one_more_mapping(images: [Frozen<Image>], mappings: [Mapping], latest: Mapping) {
  claim every name: Text {
    earliest_export(images, mappings + [latest], name)
      == (earliest_export(images, mappings, name) else exported_by(images, latest).get(name))
  }
}

// Taking a mapping away only changes the names that it supplied.
proof fn one_less_mapping(images: [Frozen<Image>], mappings: [Mapping], leaving: Size) {
  require leaving < mappings.size
  claim every name: Text {
    earliest_export(images, mappings, name)
        == earliest_export(images, without(mappings, leaving), name)
      or (exported_by(images, mappings[leaving]).get(name) is some(address)
        and earliest_export(images, mappings, name) == address)
  }
}

pub proof fn same_exports(
  images: [Frozen<Image>],
  mappings: [Mapping],
  old_images: [Frozen<Image>],
  old_mappings: [Mapping],
) {
  require mappings.size == old_mappings.size
  require every i, mapping in mappings {
    identical(exported_by(images, mapping), exported_by(old_images, old_mappings[i]))
  }

  claim every name: Text {
    earliest_export(images, mappings, name) == earliest_export(old_images, old_mappings, name)
  }
}

proof fn twins_agree(suppliers: Suppliers, one: Scope, other: Scope) {
  require one.is_valid(suppliers.images, suppliers.exporters)
  require other.is_valid(suppliers.images, suppliers.exporters)
  require one.mapped.size == other.mapped.size
  require every i, entry in one.mapped.entry_list() {
    entry.key == other.mapped.entry_list()[i].key
      and entry.value.base == other.mapped.entry_list()[i].value.base
  }

  claim every name: Text { one.known.get(name) == other.known.get(name) }

  prove every i, entry in one.mapped.entry_list() { identical(entry, other.mapped.entry_list()[i]) }
}
