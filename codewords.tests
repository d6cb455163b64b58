test "a word has to use each tone exactly once" {
  var list = Codewords.new(3, 2)
  word: List<u8> = each([], [0, 1], [0, 1, 1], [0, 1, 3], [0, 1, 255], [0, 1, 2, 0])
  expect list.add(word) == :not_an_ordering
  expect list.words.is_empty()
}

test "a word has to be far enough from all the others" {
  var list = Codewords.new(4, 3)
  expect list.add([0, 1, 2, 3]) is none
  expect list.add([1, 2, 0, 3]) is none
  expect list.add([0, 1, 2, 3]) == :too_close_to(0)
  expect list.add([1, 2, 3, 0]) == :too_close_to(1)
  expect list.add([3, 2, 1, 0]) is none
  expect list.words.size == 3
}

test "a refusal names the first codeword in the way, in whichever block it is" {
  table =
    List.filled_by(156, at => List.filled_by(13, slot => { u8(((at / 13 + 1) * slot + at) % 13) }))

  var list = Codewords.new(13, 12)
  for word in table { expect list.add(word) is none }
  for command, word in table { expect list.add(word) == :too_close_to(command) }
}

// An unused lane is all zeros, which agrees with any word in one slot.
test "the lanes past the last codeword refuse nothing" {
  var list = Codewords.new(3, 3)
  for word in [[u8(0), 1, 2], [1, 2, 0], [2, 0, 1]] { expect list.add(word) is none }
}
