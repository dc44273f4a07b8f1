// A maintainer who edits the real library by hand, doing just what each line of a saved list says.
// Like the model, she calls none of the program's code.
import ./model { Model }

pub data Source { imports: Set<Text> = Set(), results: List<Text> = [] }

// The library's files, by name.
pub data Sources { files: Map<Text, Source> }

// Follows a list. No line may be impossible or pointless, and after each move the library has to
// build, so that she can stop there.
pub fn Sources.follow(edit self, list: Str, plain: Model) {
  for move in list.split_text("\n\n").list()[1..] {
    lines = move.lines().map(line => line.words().list())
    destination = @open_destination(lines[0])
    for words in lines[1..] { @follow_line(words, destination) }
    @expect_to_build(plain)
  }
}

fn Sources.open_destination(edit self, heading: [Str]) -> Text {
  match heading {
    ["move", "to", name] => {
      expect @files.has(name)
      name
    }
    ["move", "to", name, "#", "a", "new", "file"] => {
      expect not @files.has(name)
      @files[name] = Source {}
      name
    }
    else => panic("she can't follow {heading}")
  }
}

fn Sources.follow_line(edit self, words: [Str], destination: Str) {
  match words {
    [name, "from", source, "#", "at", "the", "top"] => {
      @cut(name, source)
      @files[destination].results.insert(0, name)
    }
    [name, "from", source, "#", "below", above] => {
      @cut(name, source)
      at = @files[destination].results.find_where(each => each == above)
        else panic("{above} isn't in {destination}")
      @files[destination].results.insert(at + 1, name)
    }
    ["#", "drop:", importer, "imports", imported] => {
      expect @files[importer].imports.has(imported)
      _ = @files[importer].imports.swap_remove(imported)
    }
    ["#", "add:", importer, "imports", imported] => {
      expect not @files[importer].imports.has(imported)
      @files[importer].imports.add(imported)
    }
    else => panic("she can't follow {words}")
  }
}

fn Sources.cut(edit self, name: Str, source: Str) {
  at = @files[source].results.find_where(each => each == name)
    else panic("{name} isn't in {source}")
  _ = @files[source].results.remove(at)
}

// Whatever a result uses has to be above it, or in a file that its own imports.
fn Sources.expect_to_build(self, plain: Model) {
  for _, source in @files {
    var in_scope = Set.of(source.imports.keys().flat_map(name => @files[name].results))
    for name in source.results {
      expect plain.entry(name).needs.all(used => in_scope.has(used))
      in_scope.add(name)
    }
  }
}
