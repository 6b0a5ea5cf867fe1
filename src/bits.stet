// Stores small signed numbers in few bits, a group at a time.
//
// Each lane has its own stream of bits. All the numbers of a group take as many bits as its largest
// needs, so its 32 rows fill that many rows of words.
import ./rows { lanes }

pub const group_rows = 32

pub type Words = [u32; lanes]
pub type Group = [Words; group_rows]
type Width = Int where 1 <= it <= 32

pub type Bits { widths: List<u8> = [], words: List<Words> = [] }

pub fn Bits.new() -> Bits { Bits {} }

pub fn Bits.groups(self) -> Size { @widths.size }

pub fn Bits.size(self) -> Size { 32 * lanes * @words.size }

pub fn Bits.clear(edit self) {
  @widths.clear()
  @words.clear()
}

pub simd fn Bits.add(edit self, group: Group) {
  // The highest bit that differs from the one below it is the last that isn't a copy of the sign.
  var changes = [u32(0); lanes], all: u32 = 1
  for row in 0..group_rows {
    for k in 0..lanes {
      changes[k] |= group[row][k] ^ (group[row][k] +% group[row][k])
    }
  }

  for k in 0..lanes { all |= changes[k] }
  width = Width(all.bit_width())
  @widths.push(u8(width))

  // The usual widths each get their own code, in which every shift is a constant.
  match width {
    2 => pack(group, 2, edit @words)
    3 => pack(group, 3, edit @words)
    4 => pack(group, 4, edit @words)
    5 => pack(group, 5, edit @words)
    6 => pack(group, 6, edit @words)
    7 => pack(group, 7, edit @words)
    8 => pack(group, 8, edit @words)
    else => pack(group, width, edit @words)
  }
}

// Each number goes in at the top of the word, and moves the earlier ones down.
inline fn pack(group: Group, width: Width, edit words: List<Words>) {
  var word = [u32(0); lanes]
  for row in 0..group_rows {
    room = 32 - row * width % 32
    if width >= room {
      var full = [u32(0); lanes]
      for k in 0..lanes { full[k] = shift_in(word[k], group[row][k], room) }
      words.push(full)
    }

    for k in 0..lanes { word[k] = shift_in(word[k], group[row][k], width) }
  }
}

// Returns 32 bits of a longer number, which has `high` above `low`, from bit `count` up.
inline fn shift_in(low: u32, high: u32, count: Width) -> u32 {
  ((low >> 1) >> (count - 1)) | (high <<% (32 - count))
}

// How far some bits have been read.
pub type Cursor { group: Size = 0, word: Size = 0 }

pub fn Cursor.new() -> Cursor { Cursor {} }

pub simd fn Bits.read_next(self, edit cursor: Cursor, edit group: Group) {
  width = Width(@widths[cursor.group])
  words = @words[cursor.word..cursor.word + width]
  cursor = Cursor { group: cursor.group + 1, word: cursor.word + width }
  match width {
    2 => unpack(words, 2, edit group)
    3 => unpack(words, 3, edit group)
    4 => unpack(words, 4, edit group)
    5 => unpack(words, 5, edit group)
    6 => unpack(words, 6, edit group)
    7 => unpack(words, 7, edit group)
    8 => unpack(words, 8, edit group)
    else => unpack(words, width, edit group)
  }

  // The words are read once, long after they were written.
  for ahead in 0..8 { @words.prefetch(cursor.word + 8 + ahead) }
}

inline fn unpack(words: [Words], width: Width, edit group: Group) {
  require words.size == width

  for row in 0..group_rows {
    last_bit = row * width + width - 1
    (low, high) = (words[row * width / 32], words[last_bit / 32])
    for k in 0..lanes {
      top = i32.wrap(shift_in(low[k], high[k], last_bit % 32 + 1))
      group[row][k] = u32.wrap(top >> (32 - width))
    }
  }
}
