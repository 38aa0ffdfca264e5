import ./samples { cancellation, warning }

test "a higher number supersedes a lower one, whatever their kinds" {
  earlier = each(warning(1), cancellation(1))
  later = each(warning(2), cancellation(2), warning(Int.max_value()))
  expect later.supersedes(earlier) and not earlier.supersedes(later)
}

test "of two notices with one number, only a cancellation supersedes a warning" {
  expect cancellation(1).supersedes(warning(1))
  expect not warning(1).supersedes(cancellation(1))
  expect not warning(1).supersedes(warning(1))
  expect not cancellation(1).supersedes(cancellation(1))
}

test "a notice supersedes nothing in another area" {
  expect not Notice { ..cancellation(2), area: "valley" }.supersedes(warning(1))
}
