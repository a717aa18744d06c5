// A simulated interrupt controller, for testing drivers before their hardware exists.

// A panic would cost the harness its controller.
must not panic

// Each line has one bit of a 64-bit word.
pub type LineCount = u8 where 1 <= it <= 64

// A line number that the controller doesn't have.
pub data NoSuchLine { line: u8, line_count: LineCount }

NoSuchLine is Shown {
  fn text(self) -> Text {
    "there's no line {@line}: the lines are 0 to {@line_count - 1}"
  }
}

// The state of an interrupt controller. In each word, bit n stands for line n.
pub type Controller { line_count: LineCount, pending: u64 = 0, mask: u64 = 0 }
  claim every line in 0..64 {
    if @is_pending(line) { line < @line_count }
  }
  claim every method { @line_count == old @line_count }

spec fn Controller.is_pending(self, line: Int) -> Bool { has_bit(@pending, line) }

spec fn Controller.is_masked(self, line: Int) -> Bool { has_bit(@mask, line) }

// Makes a controller whose lines are numbered from 0, with none pending and none masked.
export fn Controller.new(line_count: LineCount) -> Controller {
  claim result.line_count == line_count and result.pending == 0 and result.mask == 0

  Controller { line_count }
}

// Returns the pending word, which has a bit set for each pending line, masked or not.
export fn Controller.pending_word(self) -> u64 {
  claim every line in 0..64 { has_bit(result, line) == @is_pending(line) }

  @pending
}

// Returns the mask word, which has a bit set for each masked line.
export fn Controller.mask_word(self) -> u64 {
  claim every line in 0..64 { has_bit(result, line) == @is_masked(line) }

  @mask
}

// Makes a line pending, even if it's masked.
export fn Controller.raise(edit self, line: u8) fails NoSuchLine {
  claim never allocates
  claim never frees
  claim fails == (line >= @line_count)
  claim @mask == old @mask
  claim every each in 0..64 {
    @is_pending(each) == ((old self).is_pending(each) or succeeds and each == line)
  }

  @pending |= @bit_of(line)
}

// Replaces the mask word. Bits past the last line have no effect, so all ones masks every line.
export fn Controller.set_mask(edit self, word: u64) {
  claim never allocates
  claim never frees
  claim self == Controller { ..old self, mask: word }

  @mask = word
}

// Masks one line, which stays pending if it was.
export fn Controller.mask(edit self, line: u8) fails NoSuchLine {
  claim never allocates
  claim never frees
  claim fails == (line >= @line_count)
  claim self == Controller { ..old self, mask: @mask }
  claim every each in 0..64 {
    @is_masked(each) == ((old self).is_masked(each) or succeeds and each == line)
  }

  @mask |= @bit_of(line)
}

// Unmasks one line.
export fn Controller.unmask(edit self, line: u8) fails NoSuchLine {
  claim never allocates
  claim never frees
  claim fails == (line >= @line_count)
  claim self == Controller { ..old self, mask: @mask }
  claim every each in 0..64 {
    @is_masked(each) == ((old self).is_masked(each) and not (succeeds and each == line))
  }

  @mask &= ~@bit_of(line)
}

fn Controller.bit_of(self, line: u8) -> u64 fails NoSuchLine {
  if line >= @line_count { fail NoSuchLine { line, line_count: @line_count } }
  u64(1) << line
}
