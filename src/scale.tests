fn scale(woven_mm: Int, finished_mm: Int, tags: [(Int, Int)]) -> Scale {
  pins = tags.map(((finished, woven)) => Pin { finished_mm: finished, woven_mm: woven })
  Scale(Shrinkage { woven_mm, finished_mm }, pins)
}

test "a tag at an end of the cloth is that end's pin" {
  both = scale(100, 4, [(0, 10), (4, 20)])
  expect both.kept_from() == 10 and both.kept_to() == 20
  expect [0, 1, 2, 3, 4].map(at => both.as_woven(at)) == [10, 12, 15, 17, 20]
}

test "two close tags that were woven far apart don't take the ends off the cloth" {
  steep = scale(10_000_000, 1_000, [(499, 499), (500, 9_999_500)])
  expect steep.kept_from() == 0 and steep.kept_to() == 10_000_000
  expect [0, 499, 500, 1_000].map(at => steep.as_woven(at)) == [0, 499, 9_999_500, 10_000_000]
}
