# Notes

## Open questions
SPEC.md is a brief, so these are decided here. Each takes the side that can't lose data.

- **What do the inputs look like?** It names no formats. The manifest and the receipt logs are CSV.
- **Is data that no receipt covers missing?** It's requested again, even if its bytes look like
  data, since nothing says where the piece ended or that it was whole.
- **Is a receipt believed if its piece lies partly in a hole?** Only if its checksum matches. A hole
  may be real zeros that the disk didn't store, or a write that was lost.
- **How strongly is urgent data favored?** Absolutely: one byte that's overwritten sooner comes
  before any amount that's overwritten later.

## Rules that must always hold
1. Data that arrived is never called missing just because it's zeros.
2. No byte counts as arrived without a receipt, whatever the disk has allocated.
3. No two requests overlap.
4. A plan never uses more commands or more bytes than we have.
5. Every missing byte is either requested or listed as deferred, and never both.
6. Nothing is requested while data that will be overwritten sooner waits for budget.
7. A survey never changes our files.
