import system { FakeDisk }
import /src/extents { Extent }
import /src/samples { span }

with Fs, Disk, FileInfo, FileControl = FakeDisk.new()

// Opens data/a. The fake disk has no holes, so the test says where the data is.
fn open_with_data(contents: [u8]) -> PartialFile {
  Fs.write_file("data/a", contents)
  Extents.allocated.answer_next([Extent { start: 0, end: contents.size }])
  open_in_data("a")
}

fn open_in_data(name: Str) -> PartialFile {
  PartialFile.open(io.Folder.open_to_read("data"), grants.readable("data"), name)
}

test "a checksum is the usual CRC-32 of just the piece" {
  file = open_with_data("..123456789..")
  expect file.check(Receipt { span: span(2, 11), checksum: 0xcbf43926 }).verdict == :verified
  expect file.check(Receipt { span: span(1, 10), checksum: 0xcbf43926 }).verdict == :damaged
}

test "a piece may be longer than a chunk" {
  contents = List.filled_by(2 * chunk_size + 9, at => u8(at % 251))
  receipt = Receipt { span: span(5, contents.size), checksum: crc.crc32(0, contents[5..]) }
  expect open_with_data(contents).check(receipt).verdict == :verified
}

test "a run of zeros may cross from one chunk to the next" {
  var contents = List.filled(chunk_size + 600, u8(0))
  contents[9] = 1
  expect open_with_data(contents).zero_runs(span(3, contents.size)) == [span(10, contents.size)]
}

test "a file that doesn't exist bears out no receipt" {
  io.make_folders("data")
  file = open_in_data(each("a", "day1/a"))
  expect file.check(Receipt { span: span(0, 1), checksum: each(none, 0) }).verdict == :disputed
}

test "a file that can't be opened isn't taken for one that hasn't arrived" {
  Fs.write_file("data/a", "x")
  Fs.denied = ["data/a"]
  expect open_in_data("a") fails io.Error { reason: :denied, .. }
}

test "a file that shrinks while it's read is an error" {
  file = open_with_data("123456789")
  io.open_to_write("data/a").resize(4)
  expect file.check(Receipt { span: span(0, 9), checksum: 0 }) fails io.Error {
    reason: :changed,
    ..,
  }
}

// This calls the real C code, which sees an empty folder in place of the fake disk.
test "a file whose holes can't be mapped is an error" {
  Fs.write_file("data/a", "x")
  expect open_in_data("a") fails Unmappable { reason: "No such file or directory", .. }
}
