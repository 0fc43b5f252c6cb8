// Files of the requests that have already been commanded. An earlier schedule is such a file.
import csv
import /src/ranges { Offset, Span }
import /src/survey/manifest { Manifest }
import ./passes { Pass }
import ./schedule { Request }

pub data Sent {
  requests: List<Request>,
  unlisted_passes: List<Text>,  // those whose rows were left out, because they're over
}

data Row { file: Text, offset: Offset, length: Offset }
Row is csv.Csv

pub type Problem =
  | no_header
  | empty(line: Size)
  | unlisted_file(line: Size, file: Text)
  | past_end(line: Size, file: Text, size: Offset)

pub Problem is Shown {
  fn text(self) -> LogLine {
    match self {
      :no_header => "the first line must name the columns pass, file, offset and length"
      :empty(line) => "line {line}: the request is empty"
      :unlisted_file(line, file) => "line {line}: {file} isn't in the manifest"
      :past_end(line, file, size) =>
        "line {line}: the request ends past the {size} bytes that the manifest gives {file}"
    }
  }
}

// Schedule checks the requests against each other, and against their passes.
pub fn parse(text: Str, passes: [Pass], manifest: Manifest) -> Sent {
  claim if succeeds {
    every request in result.requests {
      request.is_sent and request.pass < passes.size and request.file < manifest.products.size
    }
  }

  var rows = csv.named_reader(text, ',')
  if not ["pass", "file", "offset", "length"].all(column => rows.names.has(column)) {
    fail Problem.no_header
  }

  var requests = List<Request>(), unlisted = Set<Text>()
  while rows.next() {
    name = rows.get("pass") else panic("every row has the header's columns")
    if name.is_blank() { continue }
    pass = passes.find_where(listed => listed.name == name) else {
      unlisted.add(name)
      continue
    }

    row = rows.decode<Row>()
    file = manifest.find(row.file) else fail Problem.unlisted_file(rows.line, row.file)
    size = manifest.products[file].size
    if row.length == 0 { fail Problem.empty(rows.line) }
    if row.length > size - row.offset { fail Problem.past_end(rows.line, row.file, size) }
    span = Span { start: row.offset, end: row.offset + row.length }
    requests.push(Request { pass, file, span, is_sent: true })
  }

  Sent { requests, unlisted_passes: unlisted.keys() }
}
