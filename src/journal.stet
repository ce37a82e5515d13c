// Keeps a list of records in a folder, which one run at a time may read and add to.
//
// The records follow one another in one file, each after its size. A second file, the mark, says
// how much of the first has been committed, and has its checksum. The mark is only replaced once
// the records are on disk. So whatever is past it was left by a run that was stopped, and anything
// else that's amiss is damage, even a missing end.
import bytes { Bytes }
import crc
import io

pub type Problem = in_use | damaged | inaccessible(io.Error)

pub Problem is Shown {
  fn text(self) -> LogLine {
    match self {
      :in_use => "another run is using it"
      :damaged => "it's damaged"
      :inaccessible(cause) => "{cause}"
    }
  }
}

data Mark { size: Size, checksum: u32 }

Mark is Bytes { is_saved = true }

const header_size = 8

pub type Journal {
  lock: io.Lock,
  file: io.File,
  mark_path: Path,
  mark: Mark,
  pending: List<u8> = [],
}

// Makes the folder and an empty journal if there's none. Only `each_record` checks the records.
pub fn Journal.open(folder: Path) -> Journal {
  (records_path, mark_path): (Path, Path) = ("{folder}/store.records", "{folder}/store.mark")
  {
    io.make_folders(folder)
    lock = io.lock("{folder}/", 0s) catch io.Error { reason: :busy, .. } { fail Problem.in_use }

    // The mark is made first, so records without one are never taken for a new journal.
    has_records = io.exists(records_path)
    if not io.exists(mark_path) {
      if has_records { fail Problem.damaged }
      io.save(mark_path, bytes.encode(Mark { size: 0, checksum: 0 }))
    }

    mark = bytes.try_decode<Mark>(io.read(mark_path)) else fail Problem.damaged
    if mark.size > 0 and not has_records { fail Problem.damaged }

    Journal { lock, file: io.open_to_write(records_path), mark_path, mark }
  } catch io.Error(cause) {
    fail Problem.inaccessible(cause)
  }
}

// Passes on the committed records, oldest first. They can only be trusted if this succeeds.
pub fn Journal.each_record(self, handle: fn([u8]) fails Problem) {
  var reader = @file.reader(max_bytes: @mark.size), checksum: u32 = 0
  while reader.position() < @mark.size {
    fill(edit reader, header_size)
    size = reader.buffered().le64(0) else panic("the header has been read")
    if size > @mark.size { fail Problem.damaged }

    end = header_size + Size(size)
    fill(edit reader, end)
    checksum = crc.crc32c(checksum, reader.buffered()[..end])
    handle(reader.buffered()[header_size..end])
    reader.skip(end)
  }

  if checksum != @mark.checksum { fail Problem.damaged }
}

fn fill(edit reader: io.Reader, size: Int) {
  available = reader.fill(size) catch cause { fail Problem.inaccessible(cause) }
  if available < size { fail Problem.damaged }
}

// The record is only kept once it's committed.
pub fn Journal.add(edit self, record: [u8]) {
  @pending.put_le64(u64(record.size))
  @pending.extend(record)
}

// Saves all of the records that were added, or none. It's safe to call again after a failure.
pub fn Journal.commit(edit self) {
  if @pending.is_empty() { return }

  mark = Mark { size: @mark.size + @pending.size, checksum: crc.crc32c(@mark.checksum, @pending) }
  {
    @file.write_at(@mark.size, @pending)
    @file.resize(mark.size)
    @file.sync()
    io.save(@mark_path, bytes.encode(mark))
  } catch cause {
    fail Problem.inaccessible(cause)
  }

  @mark = mark
  @pending.clear()
}
