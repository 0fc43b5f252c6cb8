// Stands in for the code in C, which can't see a simulated disk. A test file asks for it by saying
// `with main`.
import grants
import ./extents { Extent, Extents, OpenedFile }

// In every file, bytes 8 to 16 are a hole, unless a test turns that off.
pub shared type FakeExtents { pub has_hole: Bool = true }

pub FakeExtents is Extents {
  fn allocated(self, _folder: grants.Readable, file: OpenedFile) -> List<Extent> {
    if file.size > 0 and not @has_hole { return [Extent { start: 0, end: file.size }] }

    var found = List<Extent>()
    if file.size > 0 { found.push(Extent { start: 0, end: min(file.size, 8) }) }
    if file.size > 16 { found.push(Extent { start: 16, end: file.size }) }
    found
  }
}

with Extents = FakeExtents {}
