import ./sample_jobs { job_of }

// The icons are named 0, 1 and 2.
fn marked(file: Str) -> List<(Bool, List<Text>)> {
  var icons = job_of(9, 9, [(1, 1), (1, 1), (1, 1)]).icons
  Marks.parse(file).apply(edit icons)
  icons.map(icon => (icon.is_upright, copy icon.groups))
}

test "marks reach the icons that they name" {
  expect marked(`{"upright": ["2", "0"], "groups": {"a": ["1", "0", "1"], "b": ["1"], "c": []}}`)
    == [(true, ["a"]), (false, ["a", "b"]), (true, [])]
  expect marked("\{}") == [(false, []), (false, []), (false, [])]
}

test "a mark that would be lost is refused" {
  expect marked(`{"upright": ["3"]}`) fails UnknownIcon { name: "3" }
  expect marked(`{"groups": {"a": ["0", "3"]}}`) fails UnknownIcon { name: "3" }
  expect marked(`{"uprigth": ["0"]}`) fails json.Error { .. }
  expect marked(`{"upright": ["0"], "upright": ["1"]}`) fails json.Error { .. }
  expect marked(`{"groups": {"a": ["0"], "a": ["1"]}}`) fails json.Error { .. }
}
