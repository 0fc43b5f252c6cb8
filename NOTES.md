# Notes

## Open questions
None.

## Rules that must always hold
1. Data that arrived is never called missing just because it's zeros.
2. No byte counts as arrived without a receipt, whatever the disk has allocated.
3. No byte is asked for twice, within a pass or across passes, sent requests included.
4. No plan, and no pass of a schedule, uses more commands or more bytes than it has.
5. Every missing byte is exactly one of sent, requested and deferred.
6. A plan requests nothing while data that will be overwritten sooner waits for budget. A pass
   requests nothing of a file while it reaches a more urgent one with bytes deferred. There, files
   that the final pass doesn't reach come first, and are equal if the same passes reach them.
7. A survey never changes our files.
8. Nothing is requested that lies past a file's end, or is overwritten by the time of its resend.
9. Data only waits, and gaps are only merged, if every resend that reaches their file has spent all
   of its commands or all of its bytes.
10. `survey`, `map`, `plan` and `schedule` call the same bytes missing.
11. A sent request for a listed pass stands unchanged, and counts against that pass's budgets.
12. With one pass and nothing sent, `schedule` chooses exactly as `plan` does.
13. With `--longest`, no new request is longer than SIZE. Without it, the limit plays no part.
14. A schedule never saves fewer missing bytes than running `plan` before each pass would, with the
    same budgets and `--longest`, if every request arrived. That goes for the gaps and budgets that
    sent requests leave, with no merging across them.
15. No option or file on the command line is silently dropped.
16. Nothing that the program prints counts as a receipt.

## Other rules
The owner has accepted these limits:
- Pieces are assumed to be written before they're logged. A receipt with no checksum is believed
  once all of its blocks are allocated, so if its piece was never written, the lost bytes are shown
  as `zeros` and never requested. A resend of part of the piece can allocate them.
- Blocks reserved with `fallocate` can count as allocated while any other program reads the file or
  has their pages mapped, so they too bear out such a receipt. The FIEMAP ioctl tells them apart,
  but the C code's sandbox doesn't allow it, and the sandbox stays.
- The sandbox refuses a `--folder` above the user's home, such as `/`, with exit code 2.
- What a plan fetches of a deadline that it can't meet is chosen by a heuristic. On 10,000 small
  random cases it was the best 98% of the time, and never below 69% of it, but a contrived case gets
  4%.
- Data that no receipt covers is requested again, even if its bytes look like data.
- A receipt whose piece lies partly in a hole is only believed if its checksum matches. So on a disk
  that stores zeros as holes, zeros with no checksum are requested every time, ahead of later data.
- Urgency is absolute: one more urgent byte comes before any amount of less urgent data.

For `schedule`:
- A gap that's cut is fetched from its start, and its parts go to their passes in time order. What a
  sent request leaves on each side of it is a gap of its own, and is never merged across it.
- Rule 14 counts the missing bytes of all files together. Where a schedule has to follow the plans
  to keep it, an urgent file may get fewer bytes than the search would have given it.
- A pass name of only spaces is blank. Other names are compared exactly.
- A pass's `at` and `commands` are read as the manifest's times and numbers are, so they may also be
  written in a few ways that `plan` refuses, such as `2.0` or a time with no seconds.
- Where everything fits, the most bytes come first. So a small urgent gap may be left for the last
  pass that reaches it, behind larger and less urgent ones.
- The cells of a sent row whose pass is blank or unlisted aren't checked. Each unlisted pass gets
  one warning, which names the first file that has it. A sent file needs its header, even with no
  rows.
- If sent requests overlap, exceed a budget or have a pass that doesn't reach their file, the error
  names all of the sent files. A file that's given twice overlaps itself.
- In the totals, `sent` and `requested` count only missing bytes. A pass's line counts all the bytes
  that it asks for.

For `--longest`, in `plan` and `schedule`:
- A longer range is asked for as consecutive requests of exactly SIZE from its start, and a last one
  for what remains. Each pass's part of a gap is divided from its own start. `defer` and `sent` rows
  aren't divided, and a sent row is one command whatever its length.
- Each of those requests takes a command, so the limit changes what's chosen when commands are
  short. A gap's short last request may then wait while a fuller one of equal urgency is made.
- Each still begins and ends with a missing byte. So two gaps are only merged if one request holds
  all the bytes between them, and a missing byte on each side.
- SIZE is from 1 to 2^62 bytes.

For every command:
- "Nearby" has no fixed distance. Gaps in a file are merged only when commands are short, and the
  bytes between them count against the budget.
- A request may cover part of a gap, and needn't line up with pieces or blocks.
- A file whose overwrite time equals the time of the resend counts as overwritten.
- Times are kept to the microsecond. One whose offset takes it outside the years 0 to 9999 is
  printed as the nearest time within them.
- Where receipts overlap, a matching checksum outweighs one that doesn't match, which outweighs a
  believed receipt with no checksum, which outweighs a disputed one.
- A run of zeros is shown as `zeros` or `unfilled` if it's 512 bytes or more, or fills a whole
  stretch of allocated bytes that all arrived or all lack a receipt. A shorter run takes the state
  of the data around it.
- A survey may run during a pass, provided that the station writes each piece before its receipt.
  A half-written row that has a line break inside quotes counts as malformed until it's finished.
- These get a warning, and are left out: a log's last line if it has no line ending, receipts for
  files that aren't in the manifest, and bytes on disk past the manifest's size.
- Files in the folder that the manifest doesn't list are ignored. An empty log has no receipts.
- These end the run with no report: a malformed row, a file that's listed twice, a receipt that ends
  past the manifest's size, sizes that add up to more than 2^62 bytes, a missing folder, and a
  listed file that can't be read, isn't a regular file or is reached through a symbolic link in the
  folder.
- So does a log with a column named `action` or `state`, in just that spelling.
- So does a log with a near miss for `crc32`, which is one but for its case, spaces and punctuation.
- The C code's sandbox can't be given a `--folder` in /dev (such as /dev/shm), /proc or /sys, or one
  whose path has a line break or isn't UTF-8. Those end the run with no report too.
- Each surveyed file is dropped from the kernel's page cache, or reserved blocks that something has
  read would pass for data.
- On a file system that doesn't report holes, all of a file counts as allocated.
