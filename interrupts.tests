test "raising a line sets its pending bit, even if it's masked" {
  var controller = Controller.new(64)
  controller.mask(63)
  for line in [u8(0), 63, 0] { controller.raise(line) }
  expect controller.pending_word() == 0x8000_0000_0000_0001
}

test "the mask changes as a word, or a line at a time" {
  var controller = Controller.new(8)
  expect controller.mask_word() == 0
  controller.set_mask(0b0110)
  controller.mask(0)
  controller.unmask(2)
  expect controller.mask_word() == 0b0011
}

test "a line that the controller doesn't have is refused, and nothing changes" {
  (line_count, line) = each((u8(1), u8(1)), (8, 8), (8, 63), (64, 64), (64, 255))
  var controller = Controller.new(line_count)
  expect controller.raise(line) fails NoSuchLine { .. }
  expect controller.mask(line) fails NoSuchLine { .. }
  expect controller.unmask(line) fails NoSuchLine { .. }
  expect controller == Controller.new(line_count)
}

expect "{NoSuchLine { line: 8, line_count: 8 }}" == "there's no line 8: the lines are 0 to 7"

test "lines are delivered lowest first, once each, and stay pending" {
  var controller = Controller.new(64)
  for line in [u8(63), 5, 0, 5] { controller.raise(line) }
  for line in [u8(0), 5, 63] { expect controller.deliver() == line }
  expect controller.deliver() is none
  expect controller.pending_word() == 0x8000_0000_0000_0021
}

test "a masked line is held until it's unmasked, and unmasking it again doesn't repeat it" {
  line = u8(each(0..64))
  var controller = Controller.new(64)
  controller.mask(line)
  controller.raise(line)
  expect controller.deliver() is none
  controller.unmask(line)
  expect controller.deliver() == line
  controller.mask(line)
  controller.unmask(line)
  expect controller.deliver() is none
}

test "a line that's raised again is delivered again, even before it's acknowledged" {
  var controller = Controller.new(8)
  for _ in 0..2 {
    controller.raise(3)
    expect controller.deliver() == 3
  }

  expect controller.acknowledge(3) == :cleared
  expect controller.acknowledge(3) == :not_pending
}

test "acknowledging says when it discards a raise, and leaves other lines alone" {
  var controller = Controller.new(8)
  controller.raise(3)
  controller.raise(4)
  expect controller.deliver() == 3
  controller.raise(3)
  expect controller.acknowledge(3) == :discarded
  expect controller.pending_word() == 0b1_0000
  expect controller.deliver() == 4
}

// The model keeps each line's history, and works out its state from that whenever it's asked.
type Event = raised | delivered | acknowledged
type ModelLine { history: List<Event> = [], is_masked: Bool = false }

fn ModelLine.is_pending(self) -> Bool { @history.last() is some(:raised | :delivered) }

fn ModelLine.can_wake(self) -> Bool { @history.last() == :raised and not @is_masked }

// With only a few lines, random steps often name the same one.
type Choice = Int where 0 <= it < 5
const sample_lines: [u8; 5] = [0, 1, 31, 32, 63]

type Step =
  | raise(Choice)
  | mask(Choice)
  | unmask(Choice)
  | acknowledge(Choice)
  | set_mask(u64)
  | deliver

test "a controller agrees with a history of each line" (steps: List<Step>) {
  var controller = Controller.new(64), model = List.filled(64, ModelLine {})
  for step in steps {
    match step {
      :raise(choice) => {
        controller.raise(sample_lines[choice])
        model[sample_lines[choice]].history.push(:raised)
      }
      :mask(choice) => {
        controller.mask(sample_lines[choice])
        model[sample_lines[choice]].is_masked = true
      }
      :unmask(choice) => {
        controller.unmask(sample_lines[choice])
        model[sample_lines[choice]].is_masked = false
      }
      :set_mask(word) => {
        controller.set_mask(word)
        for line in 0..64 { model[line].is_masked = (word >> line) % 2 == 1 }
      }
      :acknowledge(choice) => {
        edit history = model[sample_lines[choice]].history
        expected: Acknowledgment = match history.last() else :acknowledged {
          :raised => :discarded
          :delivered => :cleared
          :acknowledged => :not_pending
        }

        expect controller.acknowledge(sample_lines[choice]) == expected
        history.push(:acknowledged)
      }
      :deliver => {
        lowest = model.find_where(line => line.can_wake())
        expect controller.deliver() == lowest.map(line => u8(line))
        if lowest is some(line) { model[line].history.push(:delivered) }
      }
    }

    expect controller.has_ready_line() == model.any(line => line.can_wake())
    for line in 0..64 {
      expect ((controller.pending_word() >> line) % 2 == 1) == model[line].is_pending()
      expect ((controller.mask_word() >> line) % 2 == 1) == model[line].is_masked
    }
  }
}
