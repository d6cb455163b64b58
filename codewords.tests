test "a word has to use each tone exactly once" {
  var list = Codewords.new(3, 2)
  word: List<u8> = each([], [0, 1], [0, 1, 1], [0, 1, 3], [0, 1, 255], [0, 1, 2, 0])
  expect list.add(word) == :not_an_ordering
  expect list.words.is_empty()
}

test "a word has to be far enough from all the others" {
  var list = Codewords.new(4, 3)
  expect list.add([0, 1, 2, 3]) is none
  expect list.add([1, 2, 0, 3]) is none
  expect list.add([0, 1, 2, 3]) == :too_close_to(0)
  expect list.add([1, 2, 3, 0]) == :too_close_to(1)
  expect list.add([3, 2, 1, 0]) is none
  expect list.words.size == 3
}
