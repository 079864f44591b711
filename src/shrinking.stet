// Tells a file that has become shorter from one that's busy. An io.Reader calls both `busy`.
import io

// Fails with `changed` if the file shrinks meanwhile.
pub fn read_whole(file: io.File) -> List<u8> {
  reader = file.reader()
  size = reader.size()
  reader.read_all() catch e { fail explained(e, file, size) }
}

// `size_at_first` is the size that the reader began with, which a pipe doesn't have.
pub fn explained(take failure: io.Error, file: io.File, size_at_first: Size?) -> io.Error {
  has_shrunk = failure.reason is :busy and size_at_first is some(size) and file.size() < size
  if has_shrunk { file.error(:changed) } else { failure }
}
