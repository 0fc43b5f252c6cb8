// CSV output that's proved to read back as the rows that were added, whatever their cells hold.
import csv
import system

// The text is well-formed CSV, and has these rows and no others.
pub spec fn reads_as(text: [u8], rows: [List<Text>]) -> Bool {
  opaque
  csv.is_table(text, ',', system.no_limit) and csv.has_same_cells(rows, csv.table_of(text, ','))
}

pub type Sheet { writer: csv.Writer, pub readonly rows: ProofOnly<List<List<Text>>> }
  claim not @writer.escapes_formulas() and @writer.separator_byte() == ','
  claim csv.is_written_table(@writer.pending_text(), @rows, ',', false)
  claim csv.has_valid_row_sizes(@rows)

pub fn Sheet.new() -> Sheet {
  claim result.rows.size == 0

  Sheet { writer: csv.Writer.for_programs(',', line_ending: :lf), rows: proof_only([]) }
}

pub fn Sheet.add(edit self, row: [Text]) {
  proved require row.size > 0
  claim @rows == old @rows + [row]

  spec before = @writer.pending_text()
  @writer.write_row(row)
  @rows = proof_only(@rows + [row])
  proof csv.written_table_grows(@writer.pending_text(), before, @rows, @rows.size - 1, @writer)
}

pub fn Sheet.finish(take self) -> Text {
  claim reads_as(result, @rows)

  proof csv.written_table_reads_back(@writer.pending_text(), @rows, ',', false)
  var writer = take @writer
  writer.take_text()
}
