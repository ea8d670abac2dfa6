// Remembers the number for each way that a campaign's cell has been written.
import masks

// The longest cell that a slot can hold.
const slot_bytes = 56

const slot_bits = 10

// `size` is one more than the cell's, so a new slot matches nothing.
data Slot { text: [u8; slot_bytes], size: u32, number: u32 }

// Each cell has just one slot, which holds whichever came last. The map has them all.
pub type Spellings {
  slots: List<Slot> =
    List.filled(1 << slot_bits, Slot { text: [0; slot_bytes], size: 0, number: 0 }),
  all: Map<List<u8>, u32> = Map(),
} where slots.size == 1 << slot_bits

pub fn Spellings.new() -> Spellings { Spellings {} }

// For each size from 0 to 8, the mask that keeps that many of a word's first bytes.
const prefix_masks = List.filled_by(9, size => List.filled(size, u8(0xff)).load_le64_padded())

// This only reads a cell's ends, since cells that share a slot are still found in the map.
inline fn slot_for(text: [u8], size: Size) -> Int {
  require text.size == 64, size <= slot_bytes

  mask = prefix_masks[min(size, 8)]
  (head, tail) = (text.load_le64(0) & mask, text.load_le64(max(size - 8, 0)) & mask)
  Int(((head +% tail.rotate_left(29) +% u64(size)) *% 0x9e37_79b9_7f4a_7c15) >> (64 - slot_bits))
}

// Returns the number of the cell in the first `size` bytes of `text`, if its slot has it.
pub inline fn Spellings.recall(self, text: [u8], size: Size) -> u32? {
  require text.size == 64

  if size > slot_bytes { return none }
  slot = @slots[slot_for(text, size)]
  front = masks.bitmask_x32(k => slot.text[k] != text[k])
  back = masks.bitmask_x32(k => slot.text[slot_bytes - 32 + k] != text[slot_bytes - 32 + k])
  same_bytes = masks.first_set_bit(u64(front) | (u64(back) << (slot_bytes - 32)))
  if (same_bytes >= size) & (slot.size == size + 1) { slot.number } else { none }
}

// Returns a cell's number, which comes from `first_time` if it's new, and puts it in its slot.
pub fn Spellings.learn(edit self, cell: [u8], first_time: fn() -> u32) -> u32 {
  number = @all.get_or_insert_by(cell, first_time)
  if cell.size <= slot_bytes {
    var text = [u8(0); 64]
    text[..cell.size].copy_from(cell)
    edit slot = @slots[slot_for(text, cell.size)]
    slot.text.copy_from(text[..slot_bytes])
    (slot.size, slot.number) = (u32(cell.size + 1), number)
  }

  number
}

test "a cell is never taken for another that differs in one byte or in size" {
  size = each(0, 1, 8, 9, 32, 33, slot_bytes, slot_bytes + 1)
  cells =
    List.filled_by(size + 1, at => ("a".repeat(at) + "b" + "a".repeat(size)).bytes[..size].list())
  var spellings = Spellings()
  for number, cell in cells + [concat(["a".repeat(size), [0]])] {
    text = concat([cell, "?".repeat(64)])
    expect spellings.recall(text[..64], cell.size) is none
    expect spellings.learn(cell, () => u32(number)) == number
    expect spellings.learn(cell, () => 999) == number
    expect spellings.recall(text[..64], cell.size)
      == if cell.size > slot_bytes { none } else { u32(number) }
  }
}
