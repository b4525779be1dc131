// There are few different values, so that ties are common.
const values = [hopeless, 0.0, 0.5, 0.5 + F64.epsilon(), F64.infinity()]

test "the best is the first of the highest, whatever follows" (picks: [u8; 20], size: u8, at: u8) {
  most = each(8, 9, 16, 17)
  count = 1 + size % most
  var promises = picks.map(pick => values[pick % values.size])
  change = Change { index: at % count, promise: values[Int(at) / 52] }
  best_after_change = best_of(promises, count, most, change)

  promises[change.index] = change.promise
  expected =
    promises[..count].find_where(promise => promises[..count].all(other => other <= promise))
  expect best_after_change == expected and best_of(promises, count, most) == expected
}
