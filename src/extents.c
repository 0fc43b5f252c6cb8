// The C side of extents.stet.
#include <errno.h>
#include <fcntl.h>
#include <string.h>
#include <sys/stat.h>
#include <unistd.h>
#include "stet.h"

// Returns a descriptor, or -1 with errno set. O_NONBLOCK keeps a pipe from hanging the survey.
static int open_below(const char *folder, const char *name) {
  int parent = open(folder, O_PATH | O_DIRECTORY | O_CLOEXEC);
  if (parent < 0) return -1;

  int fd = openat(parent, name, O_RDONLY | O_NOFOLLOW | O_NONBLOCK | O_CLOEXEC);
  int cause = errno;
  close(parent);
  errno = cause;
  return fd;
}

// Returns 0, or the error that stopped it.
static int list_extents(int fd, OpenedFile file, ExtentList *extents) {
  struct stat status;
  if (fstat(fd, &status) != 0) return errno;
  if ((int64_t)status.st_dev != file.device || (int64_t)status.st_ino != file.inode) return ESTALE;

  // On ext4 and XFS, blocks that were reserved but never written are holes only until somebody
  // reads them. After that, their cached zeros count as data. This drops the clean pages, and
  // keeps any that wait to be written. It's only advice, so a failure doesn't matter.
  (void)posix_fadvise(fd, 0, 0, POSIX_FADV_DONTNEED);

  for (off_t at = 0; at < file.size;) {
    // ENXIO means that there's no more data.
    off_t start = lseek(fd, at, SEEK_DATA);
    off_t end = start < 0 ? -1 : lseek(fd, start, SEEK_HOLE);
    if (end < 0) return errno == ENXIO ? 0 : errno;

    // The station may still be writing, so the file can be longer than it was.
    at = end < file.size ? end : file.size;
    if (start < at) stet_push(extents, ((Extent){.start = start, .end = at}));
  }

  return 0;
}

static StetOutcome extents_allocated(Text folder, OpenedFile file, StetOutcome ok(ExtentList result)) {
  if (strlen(file.name.data) != file.name.size) return stet_fail("its name has a zero byte");

  int fd = open_below(folder.data, file.name.data);
  if (fd < 0) return stet_fail("%s", strerror(errno));

  ExtentList extents = {0};
  int cause = list_extents(fd, file, &extents);
  close(fd);
  if (cause == ESTALE) return stet_fail("it was replaced during the survey");
  return cause == 0 ? ok(extents) : stet_fail("%s", strerror(cause));
}
