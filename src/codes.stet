// Writes and reads numbers in about as many bits as they need.
//
// The code is an adaptive Exp-Golomb code. Each kind of number in a format has a Field, which
// expects a width of k bits, going by the numbers that it has seen. A number that fits is a 1 and
// then k bits. One that's n bits wider is n 0s, and then the number from its leading 1.
import leb128
import cursor/bits

must not panic

type Width = Int where 0 <= it <= 64
type Sixteenths = Int where 0 <= it <= 16 * 64

// The usual width is none until the first number.
pub type Field { usual: Sixteenths? = none }

pub fn Field.new() -> Field { Field {} }

fn Field.expected_width(self) -> Width { (@usual else 0) / 16 }

fn Field.learn(edit self, width: Width) {
  @usual = (3 * (@usual else (16 * width)) + 16 * width) / 4
}

pub type Writer { output: bits.Writer }

// The numbers follow `prefix`.
pub fn Writer.new(take prefix: List<u8>) -> Writer {
  Writer { output: bits.Writer.append_to(prefix) }
}

// Writes the lowest `width` bits.
pub fn Writer.fixed(edit self, number: u64, width: Width) {
  if width > 32 { @output.put(Int(number >> 32), width - 32) }
  @output.put(Int(u32.wrap(number)), min(width, 32))
}

pub fn Writer.flag(edit self, is_set: Bool) { @fixed(u64(Int(is_set)), 1) }

pub fn Writer.unsigned(edit self, edit field: Field, number: u64) {
  (expected, width) = (field.expected_width(), number.bit_width())
  @output.unary(u32(max(width - expected, 0)))
  @fixed(number, if width <= expected { expected } else { width - 1 })
  field.learn(width)
}

pub fn Writer.signed(edit self, edit field: Field, number: Int) {
  @unsigned(edit field, leb128.zigzag(number))
}

// Writes a number that has no others like it nearby.
pub fn Writer.lone(edit self, number: Int) {
  var field = Field { usual: 3 * 16 }
  @signed(edit field, number)
}

pub fn Writer.text(edit self, text: Str) {
  @lone(text.size)
  for byte in text.bytes { @fixed(byte, 8) }
}

pub fn Writer.finish(take self) -> List<u8> { (take @output).finish() }

// The bits aren't what any writer would write.
pub data Malformed {}

pub type Reader { input: bits.Reader }

pub fn Reader.new(bytes: [u8]) -> Reader { Reader { input: bits.reader(bytes) } }

pub fn Reader.fixed(edit self, width: Width) -> u64 fails Malformed {
  high = @input.unsigned(max(width - 32, 0)) catch _ { fail Malformed {} }
  low = @input.unsigned(min(width, 32)) catch _ { fail Malformed {} }
  (u64(high) <<% 32) | u64(low)
}

pub fn Reader.flag(edit self) -> Bool fails Malformed { @fixed(1) == 1 }

pub fn Reader.unsigned(edit self, edit field: Field) -> u64 fails Malformed {
  expected = field.expected_width()
  extra = @input.unary() catch _ { fail Malformed {} }
  if extra > 64 - expected { fail Malformed {} }
  number = if extra == 0 {
    @fixed(expected)
  } else {
    (u64(1) << (expected + extra - 1)) | @fixed(expected + extra - 1)
  }

  field.learn(number.bit_width())
  number
}

pub fn Reader.signed(edit self, edit field: Field) -> Int fails Malformed {
  leb128.from_zigzag(@unsigned(edit field))
}

pub fn Reader.lone(edit self) -> Int fails Malformed {
  var field = Field { usual: 3 * 16 }
  @signed(edit field)
}

// Reads how many items follow. Each takes at least a bit, so a small input can't ask for much
// memory.
pub fn Reader.item_count(edit self) -> Size fails Malformed {
  count = Size.of(@lone()) else fail Malformed {}
  if count > @input.remaining() { fail Malformed {} }
  count
}

pub fn Reader.text(edit self) -> Text fails Malformed {
  bytes = List.filled_by(@item_count(), _ => u8.wrap(@fixed(8)))
  bytes.into_text() else fail Malformed {}
}

// Fails unless all that's left is the padding of the last byte.
pub fn Reader.finish(edit self) fails Malformed {
  if @input.align() != 0 or @input.remaining() != 0 { fail Malformed {} }
}
