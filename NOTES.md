# Notes

## Open questions
SPEC.md is a brief, so these are decided here. The first three can lose data, and need the owner.

- **Can the station log a piece, with no checksum, that it never wrote?** Such a receipt is believed
  once all of its blocks are allocated, and the lost bytes are shown as `zeros` and never requested.
  A resend can bring that about: if 8,192 logged bytes are lost and the first 5,000 come again, the
  rest are believed. We could require checksums, or request such zeros again, which would break
  rule 1.
- **Are files reserved with `fallocate`, and mapped by another program during a survey?** Reserved
  blocks whose pages are mapped count as allocated, so they too bear out such a receipt. The FIEMAP
  ioctl tells them apart, but the C code's sandbox doesn't allow it. Running that code unsandboxed
  would give up the runtime's guarantee that it can't write.
- **Must a plan fetch the most that it can of a deadline that it can't meet?** It's a heuristic. On
  10,000 small random cases it was the best 98% of the time, and never below 69% of it, but a
  contrived case gets 4%. An exact search would take far more time on large inputs.
- **What do the inputs look like?** It names no formats. The manifest and the receipt logs are CSV.
- **Is data that no receipt covers missing?** It's requested again, even if its bytes look like
  data, since nothing says where the piece ended or that it was whole.
- **Is a receipt believed if its piece lies partly in a hole?** Only if its checksum matches. A hole
  may be real zeros that the disk didn't store, or a write that was lost. So on a disk that stores
  zeros as holes, zeros with no checksum are requested in every plan, ahead of later data.
- **How strongly is urgent data favored?** Absolutely: one byte that's overwritten sooner comes
  before any amount that's overwritten later.

## Rules that must always hold
1. Data that arrived is never called missing just because it's zeros.
2. No byte counts as arrived without a receipt, whatever the disk has allocated.
3. No two requests overlap.
4. A plan never uses more commands or more bytes than we have.
5. Every missing byte is either requested or listed as deferred, and never both.
6. Nothing is requested while data that will be overwritten sooner waits for budget.
7. A survey never changes our files.
8. Nothing is requested that lies past a file's end, or is overwritten by the time of the resend.
9. Data only waits for budget if all of the commands or all of the bytes are spent.
10. `survey`, `map` and `plan` call the same bytes missing.

## Other rules
- "Nearby" has no fixed distance. Gaps in a file are merged only when commands are short, and the
  bytes between them count against the budget.
- A request may cover part of a gap, and needn't line up with pieces or blocks.
- A file whose overwrite time equals the time of the resend counts as overwritten.
- Times are kept to the microsecond. One whose offset takes it outside the years 0 to 9999 is printed
  as the nearest time within them.
- Where receipts overlap, a matching checksum outweighs one that doesn't match, which outweighs a
  believed receipt with no checksum, which outweighs a disputed one.
- A run of zeros is shown as `zeros` or `unfilled` if it's 512 bytes or more, or fills a whole
  stretch of allocated bytes that all arrived or all lack a receipt. A shorter run takes the state
  of the data around it.
- A survey may run during a pass, provided that the station writes each piece before its receipt.
  A half-written row that has a line break inside quotes counts as malformed until it's finished.
- These get a warning, and are left out: a log's last line if it has no line ending, receipts for
  files that aren't in the manifest, and bytes on disk past the manifest's size.
- Files in the folder that the manifest doesn't list are ignored. An empty log has no receipts.
- These end the run with no report: a malformed row, a file that's listed twice, a receipt that ends
  past the manifest's size, sizes that add up to more than 2^62 bytes, a missing folder, and a listed
  file that can't be read, isn't a regular file or is reached through a symbolic link in the folder.
- So does a log whose checksums are under a near miss for `crc32`, such as `CRC32` or `crc-32`. Under
  any other name, such as `checksum`, they're ignored.
- The C code's sandbox can't be given a `--folder` in /dev (such as /dev/shm), /proc or /sys, or one
  whose path has a line break or isn't UTF-8. Those end the run with no report too.
- `--bytes` is always in bytes, so `1Mb` is a million bytes and not a million bits.
- Each surveyed file is dropped from the kernel's page cache, or reserved blocks that something has
  read would pass for data.
- On a file system that doesn't report holes, all of a file counts as allocated.
