import time
import /src/samples { refusal }

fn parse_rows(rows: Str) -> Manifest { Manifest.parse("file,size,overwritten_at\n{rows}") }

test "reads columns by name, and a blank time as no overwrite" {
  manifest = Manifest.parse(
    "size,file,camera,overwritten_at\n10,a,ctx,2027-01-08T01:00:00+01:00\n0,\"day 2/b,c\",ctx,\n"
  )
  expect manifest.products == [
    Product { file: "a", size: 10, overwritten_at: time.parse("2027-01-08T00:00:00Z") },
    Product { file: "day 2/b,c", size: 0, overwritten_at: none },
  ]
  expect manifest.find("day 2/b,c") == 1 and manifest.find("b") is none
}

test "a manifest needs its header, even with no rows" {
  expect Manifest.parse(each("", "file,size\n", "a,10,\n")) fails Problem.no_header
}

test "a name can't leave the folder or have a second spelling" {
  name = each("", "/etc/passwd", "../a", "./a", "a//b", "a/", "a\u{0}b")
  expect refusal(parse_rows, "{name},1,").contains("must be a relative path")
}

test "bad rows are refused, with their line" {
  expect refusal(parse_rows, "a,1,\na,2,") == "line 3: a is listed twice"
  expect refusal(parse_rows, "a,{max_offset},\nb,1,")
    == "line 3: the sizes add up to more than 2^62 bytes"
  expect refusal(parse_rows, "a,{max_offset},\nb,0,") == "accepted"
  expect refusal(parse_rows, each("a,-1,", "a,,", "a,1,tomorrow", "a,1")).contains("line 2")
}
