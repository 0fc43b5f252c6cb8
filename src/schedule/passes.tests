import /src/samples { at_hour, need, refusal }

fn parse_rows(rows: Str) -> List<Pass> { parse("pass,at,commands,bytes\n{rows}") }

test "reads columns by name, and puts the passes in time order" {
  passes = parse("""
    bytes,commands,at,pass,station
    1KiB,0,1970-01-01T01:00:00Z,tue,DSS-43
    1K,2,1970-01-01T02:00:00+02:00,mon,DSS-14
    """)
  expect passes == [
    Pass { name: "mon", at: at_hour(0), budget: Budget { commands: 2, bytes: 1000 } },
    Pass { name: "tue", at: at_hour(1), budget: Budget { commands: 0, bytes: 1024 } },
  ]
}

test "there has to be a header and a pass" {
  expect parse(each("", "pass,at,commands\n")) fails Problem.no_header
  expect refusal(parse_rows, "") == "there are no passes"
}

test "bad rows are refused, with their line" {
  time = "2027-03-01T00:00:00Z"
  expect refusal(parse_rows, "a,{time},1,1\na,2027-03-02T00:00:00Z,1,1")
    == "line 3: a is listed twice"
  expect refusal(parse_rows, "a,{time},1,1\nb,2027-03-01T01:00:00+01:00,1,1")
    == "line 3: b is at the same time as another pass"
  expect refusal(parse_rows, "{each("", " ")},{time},1,1").contains("line 2")
  expect refusal(parse_rows, "a,{each("", "monday")},1,1").contains("line 2")
  expect refusal(parse_rows, "a,{time},{each("-1,1", ",1", "1K,1", "1,-1", "1,", "1,5000P")}")
    .contains("line 2")
}

test "a pass doesn't reach a file that's overwritten at that very time" {
  pass = Pass { name: "mon", at: at_hour(1), budget: Budget { commands: 1, bytes: 1 } }
  empty = need(none, [])
  expect pass.reaches(empty) and pass.reaches(Need { ..empty, overwritten_at: at_hour(1) + 1us })
  expect not pass.reaches(need(each(0, 1), []))
}
