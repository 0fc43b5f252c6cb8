import /src/samples { ranges_of, span }

// A file of three blocks, whose middle one is a hole.
fn verdict(start: Offset, end: Offset, logged: u32? = none, found: u32? = none) -> Verdict {
  on_disk = OnDisk { size: 30, allocated: ranges_of([(0, 10), (20, 30)]) }
  judge(Receipt { span: span(start, end), checksum: logged }, on_disk, found).verdict
}

fn piece(start: Offset, end: Offset, judged: Verdict) -> Piece {
  Piece { span: span(start, end), verdict: judged }
}

test "a receipt with no checksum needs all of its blocks" {
  expect verdict(0, 10) == :stored and verdict(25, 30) == :stored
  expect verdict(5, 11) == :disputed and verdict(5, 25) == :disputed
  expect verdict(25, 31) == :disputed
}

test "a checksum decides, in a hole or out of one" {
  expect verdict(10, 20, logged: 7, found: 7) == :verified
  expect verdict(0, 10, logged: 7, found: 8) == :damaged
  expect verdict(25, 31, logged: 7, found: 7) == :disputed
}

test "with no receipts, the whole file is missing" {
  expect missing_bytes(30, []).spans == [span(0, 30)]
}

test "a resend makes up for a bad piece, in either order" {
  var pieces: List<Piece> = [piece(0, 20, each(:damaged, :disputed)), piece(0, 15, :verified)]
  if each(true, false) { pieces.reverse() }
  expect missing_bytes(20, pieces).spans == [span(15, 20)]
}

test "a receipt with no checksum can't clear damage, but can settle a dispute" {
  expect missing_bytes(20, [piece(0, 20, :stored), piece(5, 9, :damaged)]).spans == [span(5, 9)]
  expect missing_bytes(20, [piece(0, 20, :stored), piece(5, 9, :disputed)]).spans == []
}
