// The export's bytes, of which any part can be read at any time, on any core.
import io

// A pipe can only be read once, in order, so what came through it is kept.
pub type Source = file(io.File, size: Size) | memory(List<u8>)

// Opens standard input if there's no path.
pub fn open(path: Path?) -> Source {
  file = if path is some(name) {
    io.open(name)
  } else {
    io.open_stdin() else return :memory(io.stdin().read_all())
  }

  // Some files, such as those in /proc, have more bytes than they say.
  stat = file.stat()
  if stat.kind == :file and stat.size > 0 {
    :file(file, stat.size)
  } else {
    :memory(file.into_reader().read_all())
  }
}

pub fn Source.size(self) -> Size {
  match self {
    :file(_, size) => size
    :memory(bytes) => bytes.size
  }
}

// Fills `into`, and fails if the file has become too short for that since it was opened.
pub fn Source.read_at(self, start: Size, edit into: [u8]) {
  match self {
    :file(file, _) => if file.read_at(start, edit into) < into.size { fail file.error(:busy) }
    :memory(bytes) => into.copy_from(bytes[start..start + into.size])
  }
}

// Returns `size` bytes, or as many as there are.
pub fn Source.bytes_at(self, start: Size, size: Size) -> List<u8> {
  var bytes = List.filled(min(size, @size() - start), u8(0))
  @read_at(start, edit bytes)
  bytes
}

pub fn Source.load(edit self) {
  if self is :file(_, size) { self = :memory(@bytes_at(0, size)) }
}
