import /src/samples { span }

test "a long range is divided from its start, and the last request has what remains" {
  expect divide(span(30, 280), 100) == [span(30, 130), span(130, 230), span(230, 280)]
  expect divide(span(20, 31), 10) == [span(20, 30), span(30, 31)]
}

test "a range of exactly the limit stays whole, and no request is empty" {
  expect divide(span(5, 15), 10) == [span(5, 15)]
  expect divide(span(36, 56), 10) == [span(36, 46), span(46, 56)]
}

test "the largest range" {
  expect divide(span(0, max_offset), no_limit) == [span(0, max_offset)]
  expect divide(span(0, max_offset), max_offset - 1)
    == [span(0, max_offset - 1), span(max_offset - 1, max_offset)]
}

test "a bridge can only be crossed inside one request" {
  expect can_cross(4, 5, 10) and not can_cross(4, 6, 10)
  expect can_cross(24, 5, 10) and not can_cross(24, 6, 10)
  expect not can_cross(each(10, 20), 1, 10)
}
