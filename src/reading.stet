// Reads one table's file, and says why if it can't.
import io
import ./report { Skipped }
import ./sources { Source }
import ./tables { Dialect, Loader, Table, Unreadable }

// What came of reading a table.
pub type Outcome<T> = read(T) | skipped(Skipped)

// A table that can't be read is skipped, so that one damaged export doesn't hide the links among
// hundreds of others.
pub fn attempt<T>(source: Source, read: fn() -> T fails Unreadable | io.Error) -> Outcome<T> {
  contents = read() catch e {
    reason = match e {
      Unreadable(unreadable) => unreadable.message()
      io.Error(error) => "{error.reason}"
    }

    return :skipped(Skipped { file: source.file, reason })
  }

  :read(contents)
}

pub fn read_header(source: Source, dialect: Dialect) -> List<Text> {
  var reader = io.reader(source.path), wanted: Size = 1 << 10
  while reader.fill(wanted) >= wanted {
    if tables.header_in(reader.buffered(), source.dialect(dialect)) is some(header) {
      return header
    }

    wanted = 2 * reader.buffered().size
  }

  tables.header_in(concat([reader.buffered(), "\n"]), source.dialect(dialect)) else []
}

// Only a file that can be read again gives a Stat.
pub fn read_table(source: Source, dialect: Dialect) -> (Table, io.Stat?) {
  var loader = Loader(source.dialect(dialect))
  if source.size > 0 and not source.is_stream {
    file = io.open(source.path)
    stat = file.stat()
    read_file(file, stat.size, edit loader)
    return (loader.finish(), stat)
  }

  var reader = io.reader(source.path)
  while reader.next() is some(chunk) { loader.feed(chunk) }
  (loader.finish(), none)
}

// This saves a Reader's copy. As with a Reader, it stops at the size that the file has at first,
// and fails if the file gets shorter.
pub fn read_file(file: io.File, size: Size, edit loader: Loader) {
  loader.expected_size = size
  for at in 0..size by tables.usual_batch_size {
    loader.receive(min(size - at, tables.usual_batch_size), (edit space) => {
      if file.read_at(at, edit space) < space.size { fail file.error(:busy) }
    })
  }
}
