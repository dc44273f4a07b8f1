// The choice of a file to move some lemmas to.
import text_search
import ./imports { FileId }
import ./layout { Layout }
import ./library { LemmaId }
import ./lines

// The lemmas are all in one file. `position` is that of the highlighted destination.
pub data Picker { lemmas: List<LemmaId>, typed: Text = "", position: Size = 0 }

pub data Destination { name: Text, is_new: Bool, is_imported: Bool }

// Returns the other files whose names match what's typed, and then a new file by that name. An
// exact match comes first, and then those that the lemmas' file imports, as they're the likeliest
// homes.
pub fn Picker.destinations(self, layout: Layout) -> List<Destination> {
  source = layout.homes[@lemmas[0]]
  typed = @typed.trim()
  imported = Set<FileId>.of(layout.imports.edges[source])
  var found = List<Destination>()
  for file in layout.files_by_name() {
    name = layout.file_names[file]
    if file != source and text_search.contains(name, typed) {
      found.push(Destination { name, is_new: false, is_imported: imported.has(file) })
    }
  }

  found.sort_by(each => (each.name != typed, not each.is_imported))
  if lines.is_name(typed) and layout.find_file(typed) is none {
    found.push(Destination { name: typed, is_new: true, is_imported: false })
  }

  found
}
