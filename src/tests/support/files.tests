// Looks at the simulated machine's files, and removes a round's by hand.
import io

// Every file below a folder, with its contents.
pub fn files_in(folder: Path) -> List<(Text, List<u8>)> {
  top = io.Folder.open_to_read(folder)
  files = top.walk("", _ => true).filter(entry => entry.stat.kind is :file)
  files.map(entry => (entry.name, top.read(entry.name)))
}

pub fn names_below(folder: Path) -> List<Text> {
  io.Folder.open_to_read(folder).walk("", _ => true).map(entry => entry.name)
}

pub fn clear_out(round: Int) {
  io.remove("run/closed/{round}")
  io.remove_tree("run/rounds/{round}")
}

// A state or a result that counts up from `first`.
pub fn numbers_from(first: Int, size: Size) -> Text {
  List.filled_by(size, i => "{first + i}\n").join("")
}
