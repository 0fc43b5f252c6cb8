# Reviews

## 2027-01-07, at 30dbcb9

### Bug: a second `--sent` silently drops the first

With an empty folder `in`, and a log `l.csv` that has only its header:

```
m.csv   file,size,overwritten_at          p.csv   pass,at,commands,bytes
        a,100,2027-03-02T00:00:00Z                mon,2027-03-01T00:00:00Z,1,100
        b,100,                                    tue,2027-03-03T00:00:00Z,2,200
        c,100,

s1.csv  pass,file,offset,length           s2.csv  pass,file,offset,length
        mon,b,0,100                               tue,c,0,100

downlink schedule -f in -m m.csv -l l.csv --passes p.csv --sent s1.csv --sent s2.csv
```

**The right answer** is either to refuse the command line (exit 2), or to keep both rows as `sent`
and list `a` as `lost`, as it does when they're in one file. NOTES.md's rules 3, 4 and 11 say that a
sent request stands, counts against its pass, and isn't asked for again. `--log` is repeated for
each file, so a team that keeps a sent file for each uplink could well do the same here.

**The program** exits with 0 and no warning, and prints:

```
request,mon,a,0,100,2027-03-02T00:00:00Z,
request,tue,b,0,100,,
sent,tue,c,0,100,,
```

So `b` is asked for twice, `mon` gets two commands and 200 bytes where it has one and 100, and the
totals say `0 lost`. A second `--manifest` drops the first in the same way.

### For the owner to decide

These are gaps that README.md or NOTES.md names, so they aren't counted as bugs.

1. **`--longest` can lose data even when it's more than any pass's bytes.** A file of 120,000 bytes
   lacks the first 2,000 of every 12,000. There are three passes of 1 command and 60,000 bytes, and
   the first two reach it. With no limit, `schedule` saves everything, by 50,000 bytes at 0 and
   50,000 at 60,000. With `--longest 65535` its second request is 38,000 at 72,000, and the 2,000
   at 60,000 are `lost`. `plan --longest 65535` before each pass saves everything too. In 12,000
   generated cases whose unlimited answer already met the limit, adding it saved less in 168, and
   22% less at worst. Is that good enough for the heuristic?
2. **With very uneven passes, `schedule` can save well under what `plan` before each pass does.**
   That happened in 3% of 20,000 such cases. The worst were 283,949 bytes against 368,674 with a
   limit, and 23,120 against 28,900 without. With equal passes, it was 54 of 8,000, and 7% at worst.
3. **A misspelled pass in a sent file counts as a pass that's over.** `Mon` for `mon` gives the
   bug's schedule above, though with a warning.
4. **Checksums in a column named `crc` or `checksum` are ignored with no warning,** so a damaged
   piece shows as `received` and is never requested.
5. **One regular pattern is slow with `--longest`.** For a file that has only the last 1,024 bytes
   of every 65,536, with 100,000 gaps, `plan -c 50 -b 10G` takes 66 s with `--longest 65537`, and
   half a second with 65535 or 65536. The time grows with the square of the gaps. I found no case
   this slow with a usual limit, though 32,000 gaps that repeat every 65,534 bytes take 6 s with
   65535.

The limits that the owner has already accepted are as NOTES.md says. A piece with no checksum that
was never written shows as `zeros` between its neighbors, or in reserved blocks that are mapped, and
real zeros in a hole stay `disputed`.

### What else was tried, and found nothing

- 58,000 generated schedules against a separate checker of the budgets, overlap, coverage, urgency,
  merging, division, order and reasons, with and without `--longest` and sent requests. Some were
  given back as `--sent`.
- 80,000 plans against an exact search, for README.md's promises about meeting a deadline, using
  the fewest bytes, and doing as well as unmerged gaps.
- 1,500 maps of real sparse files against a model of each byte, with overlapping, damaged and
  unwritten pieces, reserved blocks, files cut short, odd names and the same log twice.
- Odd cells, headers, sizes and times in each input, pipes as inputs, links, a full output device,
  and a file cut short or replaced during a map.
- Sizes and budgets of 2^62, 365 passes, and 30 passes over 100,000 gaps (4 s at most).
