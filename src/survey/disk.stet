// Reads the partly received files.
import crc
import grants
import io
import /src/extents { Extents, OpenedFile }
import /src/ranges { Offset, Ranges, Span }
import ./receipts { Receipt }
import ./survey { OnDisk, Piece }
import ./zeros { ZeroFinder }

// `file` is none if nothing has created it yet.
pub type PartialFile { file: io.File?, pub readonly on_disk: OnDisk }
  claim @file is not none or @on_disk.size == 0

pub data Unmappable { file: Text, reason: Text }

pub Unmappable is Shown {
  fn text(self) -> LogLine { "{@file}: can't map its holes: {@reason}" }
}

// `grant` is the same folder, for the code in C.
pub fn PartialFile.open(folder: io.Folder, grant: grants.Readable, name: Str) -> PartialFile {
  file = folder.open(name) catch io.Error { reason: :missing, .. } {
    return PartialFile { file: none, on_disk: OnDisk { size: 0, allocated: Ranges.below(0) } }
  }

  stat = file.stat()
  size = Offset.of(stat.size) else fail file.error(:too_large)
  opened = OpenedFile { name, device: stat.device, inode: stat.inode, size }
  found = Extents.allocated(grant, opened) catch e {
    fail Unmappable { file: file.name, reason: e.message }
  }

  allocated = Ranges.of(found.map(extent => Span { start: extent.start, end: extent.end }))
  PartialFile { file, on_disk: OnDisk { size, allocated } }
}

// Returns a piece for each receipt, and no others.
pub fn PartialFile.check_all(self, receipts: [Receipt]) -> List<Piece> {
  claim if succeeds {
    (every receipt in receipts {
      any piece in result { piece.is_judged_from(receipt, @on_disk) }
    })
      and every piece in result {
        any receipt in receipts { piece.is_judged_from(receipt, @on_disk) }
      }
  }

  // Each verdict comes from `check`, so no checksum is believed or doubted without being taken.
  claim if succeeds {
    every piece in result {
      any PartialFile.check(_, receipt) returned checked {
        receipts.has(receipt) and checked == piece
      }
    }
  }

  // Pieces arrive in any order, but the kernel only reads ahead if they're read in the file's.
  in_order = receipts.sorted_by(receipt => receipt.span.start)
  var pieces = List<Piece>()
  pieces.reserve(in_order.size)
  for receipt in in_order { pieces.push(@check(receipt)) }

  pieces
}

// Compares a receipt with the file. Its piece is only read if it has a checksum.
pub fn PartialFile.check(self, receipt: Receipt) -> Piece {
  claim if succeeds { result.is_judged_from(receipt, @on_disk) }

  // A checksum is only said to match, or not to, after one was taken of just this piece.
  claim if succeeds and result.verdict is :verified | :damaged {
    any PartialFile.checksum(_, span) returned found {
      span == receipt.span and (found == receipt.checksum) == (result.verdict is :verified)
    }
  }

  is_checkable = receipt.checksum is not none and receipt.span.end <= @on_disk.size
  survey.judge(receipt, @on_disk, if is_checkable { @checksum(receipt.span) } else { none })
}

fn PartialFile.checksum(self, span: Span) -> u32 {
  var checksum: u32 = 0
  @read(span, chunk => checksum = crc.crc32(checksum, chunk))
  checksum
}

pub fn PartialFile.zero_runs(self, stretch: Span) -> List<Span> {
  var finder = ZeroFinder.new(stretch)
  @read(stretch, chunk => finder.add(chunk))
  finder.finish()
}

// Passes on the bytes in chunks. Fails if the file has been cut short since it was opened.
fn PartialFile.read(self, span: Span, visit: fn([u8])) {
  require span.end <= @on_disk.size

  file = @file else panic("a file that has a size exists")
  var buffer = List.filled(min(span.length(), chunk_size), u8(0))
  for at in span.start..span.end by chunk_size {
    size = min(span.end - at, chunk_size)
    if file.read_at(at, edit buffer[..size]) < size { fail file.error(:changed) }
    visit(buffer[..size])
  }
}

const chunk_size = 1 << 17
