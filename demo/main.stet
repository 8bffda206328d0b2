// Three processes use a library whose data has a linked list of menu items.
import fixups { Image, Pager, Pointer, ProcessId }

const page_size = 4096
const first_item = 8 * page_size
const label_size = 4

// Pages 0 to 7 have no pointers, like code, and the labels are kept there. Pages 8 to 10 each have
// an item, which is a pointer to its label and then one to the next item, or null.
fn build_library() -> Image {
  var contents = List.filled(12 * page_size, u8(0)), pointers = List<Pointer>()
  labels = ["Open", "Save", "Quit"]
  for i, text in labels {
    label = i * label_size
    item = first_item + i * page_size
    contents[label..label + label_size].copy_from(text)
    pointers.push(Pointer { offset: item, target: label })
    if i + 1 < labels.size {
      pointers.push(Pointer { offset: item + 8, target: item + page_size })
    }
  }

  Image.build(contents, pointers, page_size)
}

fn read_menu(edit pager: Pager, process: ProcessId, base: u64) -> Text {
  var labels = List<Text>(), item = base + first_item
  while item != 0 {
    label = pager.read_pointer(process, item)
    labels.push(pager.read(process, label, label_size).utf8_lossy())
    item = pager.read_pointer(process, item + 8)
  }

  labels.join(" ")
}

fn print_step(pager: Pager, step: Str) {
  Console.print("{step.pad_end(40)} fixed pages in memory: {pager.usage().fixed_pages}")
}

fn main() {
  image = build_library()
  Console.print(
    "libmenu has {image.page_count} pages, and an index of {image.index_size()} bytes.\n"
  )

  var pager = Pager.new()
  library = pager.add_library("libmenu", image)
  usual_base = u64(0x1000_0000)
  other_base = u64(0x7f00_0000_0000)
  editor = pager.spawn("editor")
  viewer = pager.spawn("viewer")
  helper = pager.spawn("helper")
  pager.map(editor, library, usual_base)
  pager.map(viewer, library, usual_base)
  pager.map(helper, library, other_base)
  print_step(pager, "three processes start")

  editor_menu = read_menu(edit pager, editor, usual_base)
  print_step(pager, "editor reads {editor_menu}")
  viewer_menu = read_menu(edit pager, viewer, usual_base)
  print_step(pager, "viewer reads {viewer_menu}")
  helper_menu = read_menu(edit pager, helper, other_base)
  print_step(pager, "helper reads {helper_menu}")

  pager.write(viewer, usual_base + first_item + page_size + 8, [0; 8])
  print_step(pager, "viewer unlinks its last item")
  pager.drop_fixed_pages()
  print_step(pager, "memory runs short")
  shorter_menu = read_menu(edit pager, viewer, usual_base)
  print_step(pager, "viewer reads {shorter_menu}")
  same_menu = read_menu(edit pager, editor, usual_base)
  print_step(pager, "editor reads {same_menu}")
  Console.print("\n{pager.report()}\n")

  // A slot starts with the distance to the next. This makes the first one 4,104 and not 8.
  var damaged = copy image.bytes
  damaged[first_item + 1] = 0x10
  Image.open(damaged).verify() catch e { Console.print("A damaged copy is rejected: {e}") }
}
