// Asks Linux which parts of a file hold data. The library has no call for that, so extents.c
// answers this port, from a sandbox that can only read.
//
// It serves the survey, but stays out of that folder, since the sandbox's messages name its path.
import glue
import grants
import ./ranges { Offset }

pub data Extent { start: Offset, end: Offset } where start < end

// The file that the caller has open. C opens it again by name, and has to find the same one.
pub data OpenedFile { name: Text, device: Int, inode: Int, size: Offset }

pub port Extents {
  // Returns the parts of the file's first `size` bytes that aren't holes.
  allocated(folder: grants.Readable, file: OpenedFile) readonly -> List<Extent>
    fails glue.LibraryError
}
