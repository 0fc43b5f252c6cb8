import /src/samples { pass, refusal, span }

fn parsed(text: Str) -> Sent {
  manifest = Manifest.parse("file,size,overwritten_at\na,10,\nb,50,\n")
  parse(text, [pass(0, 9, 99), pass(1, 9, 99)], manifest)
}

fn parse_rows(rows: Str) -> Sent { parsed("pass,file,offset,length\n{rows}") }

test "an earlier schedule can be given back" {
  sent = parsed("""
    action,pass,file,offset,length,overwritten_at,reason
    sent,p0,b,20,30,,
    request,p1,a,0,10,,
    defer,,b,0,20,,budget
    """)
  expect sent.unlisted_passes.is_empty()
  expect sent.requests == [
    Request { pass: 0, file: 1, span: span(20, 50), is_sent: true },
    Request { pass: 1, file: 0, span: span(0, 10), is_sent: true },
  ]
}

test "rows for a blank or unlisted pass are left out, whatever they say" {
  expect parsed("length,offset,file,pass\n0,0,gone,sun\n,,, \nx,0,a,sat\n99,0,a,sun\n")
    == Sent { requests: [], unlisted_passes: ["sun", "sat"] }
}

test "there has to be a header, even with no rows" {
  expect parsed(each("", "action,file,offset,length\n")) fails Problem.no_header
  expect refusal(parse_rows, "") == "accepted"
}

test "bad rows are refused, with their line" {
  expect refusal(parse_rows, "p0,a,3,0") == "line 2: the request is empty"
  expect refusal(parse_rows, "p0,c,0,1") == "line 2: c isn't in the manifest"
  most = ranges.max_offset
  expect refusal(parse_rows, each("p0,a,5,6", "p0,a,{most},{most}"))
    == "line 2: the request ends past the 10 bytes that the manifest gives a"
  expect refusal(parse_rows, each("p0,a,-1,1", "p0,a,0,", "p0,a,0")).contains("line 2")
}
