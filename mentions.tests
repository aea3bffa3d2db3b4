import ./block { footnote }

test "only the first mention of a footnote adds it to the page" {
  (one, two, three) = (footnote(1, ["a"]), footnote(2, ["b"]), footnote(3, ["c"]))
  var mentions = Mentions()
  expect mentions.add([two]) == [two]
  expect mentions.add([one, two, three]) == [one, three]
  expect mentions.add([one, three]).is_empty()
}
