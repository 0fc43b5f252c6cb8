// Decides which bytes of a file have arrived, from its receipts and what the disk holds. Nothing
// here sees the bytes themselves, so zeros are treated like any other data.
import /src/ranges { Offset, Ranges, Span }
import ./receipts { Receipt }

// What the file system says about a file. A file that doesn't exist has no size and no blocks.
pub data OnDisk { size: Offset, allocated: Ranges }

// How well the disk bears out a receipt. A piece is judged as a whole, since the ends of one that
// was never written can lie in blocks that its neighbors allocated.
pub type Verdict =
  | verified  // its checksum matches
  | damaged   // its checksum doesn't match
  | stored    // it has no checksum, and all of its blocks are there
  | disputed  // it's past the file's end, or it has no checksum and some of it is in a hole

pub data Piece { span: Span, verdict: Verdict }

// `found` is the checksum of the piece's bytes on disk, if they were read.
pub fn judge(receipt: Receipt, on_disk: OnDisk, found: u32?) -> Piece {
  claim result.span == receipt.span
  claim (result.verdict is :verified)
    == (receipt.span.end <= on_disk.size and found is not none and found == receipt.checksum)
  claim (result.verdict is :damaged)
    == (receipt.span.end <= on_disk.size
      and receipt.checksum is not none
      and found != receipt.checksum)
  claim (result.verdict is :stored)
    == (receipt.span.end <= on_disk.size
      and receipt.checksum is none
      and every at in receipt.span.start..receipt.span.end { on_disk.allocated.has(at) })

  verdict: Verdict = if receipt.span.end > on_disk.size {
    :disputed
  } else if receipt.checksum is some(logged) {
    if found == logged { :verified } else { :damaged }
  } else if on_disk.allocated.contains(receipt.span) {
    :stored
  } else {
    :disputed
  }

  Piece { span: receipt.span, verdict }
}

// The piece is what `judge` makes of the receipt, for some bytes on disk.
pub spec fn Piece.is_judged_from(self, receipt: Receipt, on_disk: OnDisk) -> Bool {
  any found: u32? { self == judge(receipt, on_disk, found) }
}

pub spec fn is_in(pieces: [Piece], verdict: Verdict, at: Int) -> Bool {
  any piece in pieces { piece.verdict == verdict and piece.span.has(at) }
}

pub spec fn is_believed(pieces: [Piece], at: Int) -> Bool {
  is_in(pieces, :verified, at) or (is_in(pieces, :stored, at) and not is_in(pieces, :damaged, at))
}

pub spec fn has_receipt(pieces: [Piece], at: Int) -> Bool {
  any piece in pieces { piece.span.has(at) }
}

// Returns the bytes of the pieces that have this verdict.
pub fn bytes_judged(pieces: [Piece], verdict: Verdict) -> Ranges {
  claim every at: Int { result.has(at) == is_in(pieces, verdict, at) }

  Ranges.of(pieces.filter(piece => piece.verdict == verdict).map(piece => piece.span))
}

// Returns the bytes that a file of this size still needs. Where receipts overlap, a checksum that
// matches outweighs one that doesn't, and that outweighs a receipt with no checksum.
pub fn missing_bytes(size: Offset, pieces: [Piece]) -> Ranges {
  claim every at: Int {
    result.has(at)
      == (0 <= at < size
        and not is_in(pieces, :verified, at)
        and (is_in(pieces, :damaged, at) or not is_in(pieces, :stored, at)))
  }

  // A byte is never given up on without a receipt.
  claim every at in 0..size {
    result.has(at) or any piece in pieces { piece.span.has(at) }
  }

  // A file that arrived whole and undamaged is never asked for again.
  claim if (every piece in pieces { piece.verdict is :verified | :stored })
      and (every at in 0..size {
        any piece in pieces { piece.span.has(at) }
      }) {
    every at: Int { not result.has(at) }
  }

  believed = bytes_judged(pieces, :stored).minus(bytes_judged(pieces, :damaged))
  Ranges.below(size).minus(believed.union(bytes_judged(pieces, :verified)))
}
