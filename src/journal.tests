import system { FakeDisk }

with Fs, Disk, FileInfo, FileControl = FakeDisk.new()

const files: List<Text> = ["kept/store.records", "kept/store.mark"]

fn save(records: [Str]) {
  var journal = Journal.open("kept")
  for record in records { journal.add(record) }
  journal.commit()
}

fn saved() -> List<Text> {
  var records = List<Text>()
  Journal.open("kept").each_record(record => records.push(record.utf8_lossy()))
  records
}

test "the records that were committed are read back in order" (batches: List<List<Text>>) {
  for batch in batches { save(batch.map(record => record[..])) }
  expect saved() == batches.flat_map(batch => batch)
}

test "one run at a time may use it" {
  first = Journal.open("kept")
  expect saved() fails :in_use
  _ = take first
  expect saved().is_empty()
}

fn expect_damage_is_left_alone() {
  before = copy Fs.files
  expect saved() fails :damaged
  expect Fs.files == before
}

test "a change to any byte is found" {
  save(["one", "", "three"])
  name = each(files)
  size = Fs.files[name].size
  (at, bit) = (each(0..size), each(u8(1), 0x80))
  Fs.files[name][at] ^= bit
  expect_damage_is_left_alone()
}

test "a file that was cut short, even between two commits, is damaged" {
  save(["one"])
  save(["two"])
  name = each(files)
  size = Fs.files[name].size
  left = each(0..size)
  Fs.files[name].truncate(left)
  expect_damage_is_left_alone()
}

test "it's damaged if either file is missing" {
  save(["one"])
  io.remove(each<Path>("kept/store.records", "kept/store.mark"))
  expect_damage_is_left_alone()
}

test "a power cut leaves all of a commit or none, and the next run can add to it" {
  earlier: List<Str> = each([], ["one"])
  if not earlier.is_empty() { save(earlier) }

  Disk.power_loss_after = each(0..25)
  was_saved = {
    save(["two", "three"])
    true
  } catch _ {
    false
  }

  Disk.restart(each(0..10))

  save(["4"])
  found = saved().join(" ")
  expect found == (earlier + ["two", "three", "4"]).join(" ")
    or (not was_saved and found == (earlier + ["4"]).join(" "))
}

test "a commit that failed can be made again, unless the records' sync failed" {
  var journal = Journal.open("kept")
  journal.add("one")
  failing_change = each(0..8)
  Fs.failing_changes = [failing_change]
  journal.commit() catch _ {}
  Fs.failing_changes = []

  journal.add("two")
  journal.commit() catch _ {}
  _ = take journal
  Disk.restart(each(0..10))

  // The sync comes after a write and a resize.
  expect saved().join(" ") == if failing_change == 2 { "" } else { "one two" }
}
