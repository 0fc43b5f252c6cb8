# Reviews

## 2027-01-07, at 30dbcb9

### Bug: a second `--sent` silently drops the first

With an empty folder `in`, and a log `l.csv` that has only its header:

```
m.csv   file,size,overwritten_at          p.csv   pass,at,commands,bytes
        a,100,2027-03-02T00:00:00Z                mon,2027-03-01T00:00:00Z,1,100
        b,100,                                    tue,2027-03-03T00:00:00Z,2,200
        c,100,

s1.csv  pass,file,offset,length           s2.csv  pass,file,offset,length
        mon,b,0,100                               tue,c,0,100

downlink schedule -f in -m m.csv -l l.csv --passes p.csv --sent s1.csv --sent s2.csv
```

**The right answer** is either to refuse the command line (exit 2), or to keep both rows as `sent`
and list `a` as `lost`, as it does when they're in one file. NOTES.md's rules 3, 4 and 11 say that a
sent request stands, counts against its pass, and isn't asked for again. `--log` is repeated for
each file, so a team that keeps a sent file for each uplink could well do the same here.

**The program** exits with 0 and no warning, and prints:

```
request,mon,a,0,100,2027-03-02T00:00:00Z,
request,tue,b,0,100,,
sent,tue,c,0,100,,
```

So `b` is asked for twice, `mon` gets two commands and 200 bytes where it has one and 100, and the
totals say `0 lost`. A second `--manifest` drops the first in the same way.

### For the owner to decide

These are gaps that README.md or NOTES.md names, so they aren't counted as bugs.

1. **`--longest` can lose data even when it's more than any pass's bytes.** A file of 120,000 bytes
   lacks the first 2,000 of every 12,000. There are three passes of 1 command and 60,000 bytes, and
   the first two reach it. With no limit, `schedule` saves everything, by 50,000 bytes at 0 and
   50,000 at 60,000. With `--longest 65535` its second request is 38,000 at 72,000, and the 2,000
   at 60,000 are `lost`. `plan --longest 65535` before each pass saves everything too. In 12,000
   generated cases whose unlimited answer already met the limit, adding it saved less in 168, and
   22% less at worst. Is that good enough for the heuristic?
2. **With very uneven passes, `schedule` can save well under what `plan` before each pass does.**
   That happened in 3% of 20,000 such cases. The worst were 283,949 bytes against 368,674 with a
   limit, and 23,120 against 28,900 without. With equal passes, it was 54 of 8,000, and 7% at worst.
3. **A misspelled pass in a sent file counts as a pass that's over.** `Mon` for `mon` gives the
   bug's schedule above, though with a warning.
4. **Checksums in a column named `crc` or `checksum` are ignored with no warning,** so a damaged
   piece shows as `received` and is never requested.
5. **One regular pattern is slow with `--longest`.** For a file that has only the last 1,024 bytes
   of every 65,536, with 100,000 gaps, `plan -c 50 -b 10G` takes 66 s with `--longest 65537`, and
   half a second with 65535 or 65536. The time grows with the square of the gaps. I found no case
   this slow with a usual limit, though 32,000 gaps that repeat every 65,534 bytes take 6 s with
   65535.

The limits that the owner has already accepted are as NOTES.md says. A piece with no checksum that
was never written shows as `zeros` between its neighbors, or in reserved blocks that are mapped, and
real zeros in a hole stay `disputed`.

### What else was tried, and found nothing

- 58,000 generated schedules against a separate checker of the budgets, overlap, coverage, urgency,
  merging, division, order and reasons, with and without `--longest` and sent requests. Some were
  given back as `--sent`.
- 80,000 plans against an exact search, for README.md's promises about meeting a deadline, using
  the fewest bytes, and doing as well as unmerged gaps.
- 1,500 maps of real sparse files against a model of each byte, with overlapping, damaged and
  unwritten pieces, reserved blocks, files cut short, odd names and the same log twice.
- Odd cells, headers, sizes and times in each input, pipes as inputs, links, a full output device,
  and a file cut short or replaced during a map.
- Sizes and budgets of 2^62, 365 passes, and 30 passes over 100,000 gaps (4 s at most).

## 2027-01-07, at c61244f

No new bug was found. The code hasn't changed since the review above, so its bug is still open. A
second `--passes` drops the first in the same way.

### For the owner to decide

The ticket for `schedule` allows a heuristic, and README.md or NOTES.md names the other gaps, or one
like them. So none is counted as a bug.

1. **With equal passes of 50 commands, `schedule` can lose nearly half of what could be saved.**
   README.md only warns of 23%, with one or two commands a pass or very uneven passes. Here one
   urgent file has 50 small gaps, and 5,000 others haven't begun:

   ```sh
   mkdir in; yes | head -c 100000000 > in/u
   { echo file,offset,length
     for i in $(seq 0 49); do echo u,$((i * 2000000 + 1000)),1999000; done; } > l.csv
   { echo file,size,overwritten_at; echo u,100000000,2027-03-01T12:00:00Z
     seq -f 'b%g,20000000,2027-03-02T12:00:00Z' 5000; } > m.csv
   { echo pass,at,commands,bytes; seq 3 | sed 's/.*/p&,2027-03-0&T00:00:00Z,50,20M/'; } > p.csv
   downlink schedule -f in -m m.csv -l l.csv --passes p.csv
   ```

   The first pass uses 50,000 of its 20,000,000 bytes. In all, 20,050,000 are saved, and the rest
   are `lost`. `plan` before each pass saves 38,001,000, by merging two of the small gaps to free a
   command. With 4,000 of those files in place of 5,000, `schedule` saves 36,002,000.

   A search found worse cases. In each, the passes are a day apart:
   - **1% of what `plan` saves, with two equal passes** of 104 commands and 8M. Two files that only
     the first reaches lack the first 100 bytes of every 222,400, 52 times each. Eight that are
     overwritten after the second lack the first 100 of every 18,200, 74 times each. A file of 100M
     with no overwrite time hasn't begun. `schedule` fetches 69,200 missing bytes, and `plan` before
     each pass 5,911,700.
   - **108 bytes of 562,005, where the first pass alone could fetch them all,** with `--longest
     65535`. The passes have 66 commands and 62,922,662 bytes, and then 1,508 commands and 9 bytes.
     Three files that only the first reaches lack the first byte of every 65,051, 33 times each.
     Nine with no overwrite time lack the first 589 of every 590, 106 times each.

   Such cases are rare. On 500 random mixes of files with equal passes, `schedule` saved less than
   `plan` before each pass in 32, and 17% less at worst. Should it never save less than that does?
2. **The program's own request list is accepted as a receipt log, with no warning.** It has the
   columns `file`, `offset` and `length`, as a map, a schedule and a sent file do. Take a file of
   4,000 bytes whose first 1,000 are written and logged. `plan > plan.csv` asks for the other 3,000.
   With `--log plan.csv` added, `survey` says `100.0%` with 3,000 `zeros`, and `plan` asks for
   nothing. A script that passes every CSV in a folder as a log would do this. Should a log with an
   `action` or `state` column be refused?
3. **A plain reader can make reserved blocks pass for data.** NOTES.md only names a program that has
   them mapped. With `cat` reading a `fallocate`d file of 64 MiB in a loop, as a backup might, 11 of
   400 maps showed `zeros` for a piece with no checksum that was logged but never written. With no
   reader, it's `disputed`.
4. **A `--folder` that has the user's home below it is refused,** such as `/data` when HOME is
   `/data/ops`, and so is `/`. The run ends with exit 2 and "the foreign module src/extents can't
   start". These aren't among the folders that NOTES.md says the sandbox can't be given.
5. **A `CRC32` column is ignored with no warning if there's also a `crc32` column,** so a damaged
   piece whose `crc32` is blank shows as `received`.

### What else was tried, and found nothing

- 25,000 schedules of up to 2,000 gaps and 14 passes against a new checker of the rules. Most came
  from playing the passes in turn, with some requests lost or cut short, and what remained of the
  last schedule given back as `--sent`. A whole schedule that's given back gains no request.
- 12,000 plans against a schedule with the same pass and one more. The extra pass made it save less
  in 73, and 5% less at worst.
- 1,900 timed schedules, 400 of them with 30 passes and about 100,000 gaps, four at a time. All took
  under 25 s, but for five with `--longest` and 18,000 or more commands a pass, which took 33 to
  75 s. A schedule of 3,000 passes took 12 s.
- 200,000 files with only 256 descriptors allowed, and one file with 1,500,000 holes.
- `--log` on both sides of the command, empty option values, and more spellings of sizes and times.
- Closed standard streams, 20,000 warnings into a stalled pipe, folders with odd names or reached by
  `link/..`, and the program run through a link, from inside the folder, or with no environment.
