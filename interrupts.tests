test "raising a line sets its pending bit, even if it's masked" {
  var controller = Controller.new(64)
  controller.mask(63)
  for line in [u8(0), 63, 0] { controller.raise(line) }
  expect controller.pending_word() == 0x8000_0000_0000_0001
}

test "the mask changes as a word, or a line at a time" {
  var controller = Controller.new(8)
  expect controller.mask_word() == 0
  controller.set_mask(0b0110)
  controller.mask(0)
  controller.unmask(2)
  expect controller.mask_word() == 0b0011
}

test "a line that the controller doesn't have is refused, and nothing changes" {
  (line_count, line) = each((u8(1), u8(1)), (8, 8), (8, 63), (64, 64), (64, 255))
  var controller = Controller.new(line_count)
  expect controller.raise(line) fails NoSuchLine { .. }
  expect controller.mask(line) fails NoSuchLine { .. }
  expect controller.unmask(line) fails NoSuchLine { .. }
  expect controller == Controller.new(line_count)
}

expect "{NoSuchLine { line: 8, line_count: 8 }}" == "there's no line 8: the lines are 0 to 7"
