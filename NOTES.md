# Notes

## Open questions
None.

## Rules that must always hold
1. Data that arrived is never called missing just because it's zeros.
2. No byte counts as arrived without a receipt, whatever the disk has allocated. Nothing that the
   program prints counts as a receipt.
3. `survey`, `map`, `plan` and `schedule` call the same bytes missing, and never change our files.
4. Every missing byte is exactly one of sent, requested and deferred. No byte is asked for twice,
   within a pass or across passes, sent requests included.
5. No plan, and no pass of a schedule, uses more commands or more bytes than it has. A sent request
   for a listed pass stands unchanged, and counts against that pass as one command, whatever its
   length.
6. Nothing is requested that lies past a file's end, or is overwritten at or before the time of its
   pass.
7. Urgency is absolute. A pass, or a plan, requests nothing of a file while it reaches a more urgent
   one with even one byte deferred.
8. Data only waits, and gaps are only merged, if every pass that reaches their file has spent all of
   its commands or all of its bytes. So "nearby" has no fixed distance.
9. With `--longest`, no new request is longer than SIZE.
10. With one pass and nothing sent, `schedule` chooses exactly as `plan` does.
11. A schedule never saves fewer missing bytes than running `plan` before each pass would, with the
    same budgets and `--longest`, if every request arrived. That goes for the gaps and budgets that
    sent requests leave. It counts all files' bytes together, so where a schedule has to follow the
    plans, an urgent file may get fewer bytes than the search would have given it.
12. No option or file on the command line is silently dropped.

## Other rules
For what has arrived:
- The station is assumed to write each piece before its receipt, and then a survey may run during a
  pass. A half-written row that has a line break inside quotes counts as malformed until it's
  finished.
- Where receipts overlap, a matching checksum outweighs one that doesn't match, which outweighs a
  believed receipt with no checksum, which outweighs a disputed one.
- A run of zeros is shown as `zeros` or `unfilled` if it's 512 bytes or more, or fills a whole
  stretch of allocated bytes that all arrived or all lack a receipt. A shorter run takes the state
  of the data around it.
- Each surveyed file is dropped from the kernel's page cache, or reserved blocks that something has
  read would pass for data. The FIEMAP ioctl would tell them apart, but the C code's sandbox doesn't
  allow it, and the owner has chosen to keep the sandbox.
- On a file system that doesn't report holes, all of a file counts as allocated.

For the inputs:
- These get a warning, and are left out: a log's last line if it has no line ending, receipts for
  files that aren't in the manifest, and bytes on disk past the manifest's size.
- Files in the folder that the manifest doesn't list are ignored. An empty log has no receipts.
- These end the run with no report: a malformed row, a file that's listed twice, a receipt that ends
  past the manifest's size, sizes that add up to more than 2^62 bytes, a missing folder, and a
  listed file that can't be read, isn't a regular file or is reached through a symbolic link in the
  folder.
- Times are kept to the microsecond. One whose offset takes it outside the years 0 to 9999 is
  printed as the nearest time within them.
- A pass name of only spaces is blank. Other names are compared exactly.
- A pass's `at` and `commands` are read as the manifest's times and numbers are, so they may also be
  written in a few ways that `plan` refuses, such as `2.0` or a time with no seconds.
- The cells of a sent row whose pass is blank or unlisted aren't checked. Each unlisted pass gets
  one warning, which names the first file that has it. A sent file needs its header, even with no
  rows.
- If sent requests overlap, exceed a budget or have a pass that doesn't reach their file, the error
  names all of the sent files. A file that's given twice overlaps itself.

For what's requested:
- A request may cover part of a gap, and needn't line up with pieces or blocks.
- Every new request begins and ends with a missing byte, in a schedule as in a plan. So with
  `--longest`, two gaps are only merged if one request holds all the bytes between them, and a
  missing byte on each side.
- With `--longest`, when commands are short, a gap's short last request may wait while a fuller one
  of equal urgency is made.
- In a schedule, a gap that's cut is fetched from its start, and its parts go to their passes in
  time order. What a sent request leaves on each side of it is a gap of its own, and nothing is
  merged across a sent request.
- Where everything fits in a schedule, the most bytes come first. So a small urgent gap may be left
  for the last pass that reaches it, behind larger and less urgent ones.
- In a schedule's totals, `sent` and `requested` count only missing bytes. A pass's line counts all
  the bytes that it asks for.
