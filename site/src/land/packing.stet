// A number for each cell, in a small part of the memory that a list takes. Neighbors are much
// alike, so this keeps the difference from one to the next, and counts those that don't differ.
import leb128
import ./grid { PerCell, cell_count }
import ./rivers { RiverId, river_limit }
import ./valleys { Valleys }

// If it has a `base`, which others share, then `bytes` has only how it differs from that.
pub type Packed { bytes: Frozen<List<u8>>, base: Frozen<List<u8>>? = none }

// It's smaller if it's given numbers that these are `like`.
pub fn Packed.new(numbers: PerCell<Size>, like: Packed? = none) -> Packed {
  claim result.unpack() == numbers

  base = like.map(other => other.base else other.bytes)
  under = expand_base(base)
  bytes = squeeze(List.filled_by(cell_count, cell => numbers[cell] - under[cell]))
  packed = Packed { bytes: Frozen.of(bytes), base }
  if packed.unpack() != numbers { panic("packing changed a number") }
  packed
}

pub fn Packed.unpack(self) -> PerCell<Size> {
  (over, under) = (expand(@bytes.value), expand_base(@base))
  List.filled_by(cell_count, cell => over[cell] + under[cell])
}

fn squeeze(numbers: PerCell<Int>) -> List<u8> {
  var bytes = List<u8>(), last = 0, cell = 0
  while cell < cell_count {
    leb128.put_zigzag(edit bytes, numbers[cell] - last)
    cell += 1
    if numbers[cell - 1] == last {
      run = numbers[cell..].find_where(number => number != last) else (cell_count - cell)
      leb128.put_zigzag(edit bytes, run)
      cell += run
    }

    last = numbers[cell - 1]
  }

  // A list that has grown has room to spare, and this one has none.
  List.filled_by(bytes.size, k => bytes[k])
}

fn expand(bytes: [u8]) -> PerCell<Int> {
  var numbers = List<Int>(), last = 0, at = 0
  while numbers.size < cell_count {
    difference = read_number(bytes, edit at)
    last += difference
    numbers.push(last)
    if difference == 0 { numbers.grow_by(read_number(bytes, edit at), last) }
  }

  numbers
}

fn expand_base(base: Frozen<List<u8>>?) -> PerCell<Int> {
  if base is some(bytes) { expand(bytes.value) } else { List.filled(cell_count, 0) }
}

fn read_number(bytes: [u8], edit at: Int) -> Int {
  leb128.from_zigzag(leb128.read(bytes, edit at) else panic("the bytes end too soon"))
}

pub fn Packed.of_valleys(valleys: Valleys, like: Packed? = none) -> Packed {
  claim result.valleys() == valleys

  Packed(valleys.map(owner => Size(owner else river_limit)), like: like)
}

pub fn Packed.valleys(self) -> Valleys { @unpack().map(number => RiverId.of(number)) }
