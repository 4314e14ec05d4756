// The files that the server took at start-up.
import io
import /share/layout { BlockSize }
import /share/protocol { max_file_count }
import ./dump { Dump, TooManyBlocks }
import ./progress { BlockCount, max_block_count }

// Whether it's a --file or a --folder. Only a folder's files have names, which are in byte order.
pub type Kind = one_file | folder(names: List<Text>)

pub type Catalog { pub readonly dumps: List<Dump>, pub readonly kind: Kind }
  claim match @kind {
    :one_file => @dumps.size == 1
    :folder(names) => @dumps.size >= 1 and names.size == @dumps.size
  }

  claim every number, dump in @dumps {
    dump.number == number and dump.edition.layout.block_count() <= max_block_count
  }

// The operator has asked for something that can't be served.
pub data BadOptions { reason: LogLine }

pub fn Catalog.of_file(path: Path, block_size: BlockSize) -> Catalog {
  dump = Dump.new(0, io.open(path), block_size) catch TooManyBlocks(e) {
    fail BadOptions { reason: "{e}" }
  }

  Catalog { dumps: [dump], kind: :one_file }
}

data NothingReadable {}

NothingReadable is Shown {
  fn text(self) -> LogLine { "none of the folder's files can be read" }
}

pub fn Catalog.of_folder(path: Path, block_size: BlockSize) -> Catalog {
  // A Folder follows no link, even one that's put there after the listing.
  folder = io.Folder.open_to_read(path)
  found = names_to_serve(folder)
  if found.is_empty() {
    fail BadOptions { reason: "the folder has no file to serve" }
  }

  if found.size > max_file_count {
    fail BadOptions { reason: "the folder has more than {max_file_count} files to serve" }
  }

  var dumps = List<Dump>(), names = List<Text>()
  for name in found {
    dump = Dump.new(dumps.size, folder.open(name), block_size) catch e {
      if e is TooManyBlocks(_) { fail BadOptions { reason: "can't serve {name}: {e}" } }
      Log.line("skipping {name}, which can't be read: {e}")
      continue
    }

    dumps.push(dump)
    names.push(name)
  }

  if dumps.is_empty() { fail NothingReadable {} }
  Catalog { dumps, kind: :folder(names) }
}

fn names_to_serve(folder: io.Folder) -> List<Text> {
  var names = List<Text>()
  for entry in folder.list() {
    if entry.stat.kind is not :file {
      Log.line("skipping {entry.name}, which isn't a regular file")
    } else if not protocol.is_valid_name(entry.name) {
      Log.line("skipping {entry.name}, whose name breaks the naming rule")
    } else {
      names.push(entry.name)
    }
  }

  names.sorted()
}

pub fn Catalog.is_folder(self) -> Bool { @kind is :folder(_) }

// The names that a caller can ask for.
pub fn Catalog.names(self) -> [Text] {
  match @kind {
    :one_file => []
    :folder(names) => names
  }
}

pub fn Catalog.dump(self, number: Size) -> read Dump { @dumps.get(number) else no_such_file() }

pub fn Catalog.name(self, number: Size) -> Str { @names().get(number) else no_such_file() }

fn no_such_file() -> never { panic("a file's number comes from this catalog") }

pub fn Catalog.block_count(self, number: Size) -> BlockCount {
  @dump(number).edition.layout.block_count()
}

pub fn Catalog.block_counts(self) -> List<BlockCount> {
  claim result.size >= 1

  List.filled_by(@dumps.size, number => @block_count(number))
}

pub fn Catalog.find(self, name: Str) -> Size? {
  claim match result {
    some(number) => @names().get(number) == name
    none => every each in @names() { each != name }
  }

  @names().find_where(each => each == name)
}
