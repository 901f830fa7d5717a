// The bytes of a scan, which any core can read a part of.
import io
import ./line_ends

// A file has its size and time from when it was opened, and a read fails once those have changed. A
// pipe can only be read once and in order, so its bytes are kept in memory.
pub type Source = file(io.File, io.Stat) | bytes(List<u8>)

// Reads standard input if there's no path.
pub fn Source.open(path: Path?) -> Source {
  if path is none and io.open_stdin() is some(redirected) { return Source.of(redirected) }

  input = io.reader_or_stdin(path)
  if path is some(name) and (input.size() else 0) > 0 { return Source.of(io.open(name)) }
  :bytes(input.read_all())
}

fn Source.of(take file: io.File) -> Source {
  opened = file.stat()
  :file(file, opened)
}

pub fn Source.size(self) -> Size {
  match self {
    :file(_, opened) => opened.size
    :bytes(all) => all.size
  }
}

// The file as it was when it was opened. A pipe has none.
pub fn Source.opened(self) -> io.Stat? {
  match self {
    :file(_, opened) => opened
    :bytes(_) => none
  }
}

// Fills all of `into`.
pub fn Source.read(self, at: Size, edit into: [u8]) {
  match self {
    :file(file, opened) => {
      count = file.read_at(at, edit into)
      fail_if_changed(file, opened)
      if count < into.size { fail file.error(:busy) }
    }
    :bytes(all) => into.copy_from(all[at..at + into.size])
  }
}

pub fn Source.part(self, at: Size, size: Size) -> List<u8> {
  var bytes = List.filled(size, u8(0))
  @read(at, edit bytes)
  bytes
}

// Like `read`, but gives a line feed for each lone carriage return.
pub fn Source.read_text(self, at: Size, edit into: [u8]) {
  @read(at, edit into)
  end = at + into.size
  next = if into.ends_with("\r") and end < @size() { @part(end, 1)[0] } else { none }
  line_ends.replace_lone_returns(edit into, next)
}

pub fn Source.text_part(self, at: Size, size: Size) -> List<u8> {
  var text = List.filled(size, u8(0))
  @read_text(at, edit text)
  text
}

pub fn Source.with_contents<T: Owned, E>(self, use: fn([u8]) -> T fails E | io.Error) -> T {
  match self {
    :file(file, opened) => {
      all = file.read_all()
      fail_if_changed(file, opened)
      use(all)
    }
    :bytes(all) => use(all)
  }
}

fn fail_if_changed(file: io.File, opened: io.Stat) {
  now = file.stat()
  if now.size != opened.size or now.modified != opened.modified { fail file.error(:changed) }
}
