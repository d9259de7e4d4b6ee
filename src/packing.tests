import random
import ./helpers { rows_of }

// A third of the bits are always set, and another third never are.
fn random_mask(edit rng: random.Rng) -> Mask {
  var mask = Mask.empty(256)
  for bit in 0..256 {
    mask.add_if(bit, bit % 3 == 0 or (bit % 3 == 1 and rng.below(2) == 0))
  }

  mask
}

test "a block holds the masks that were picked, and only their differences" {
  count = each(1, 2, 65, 511, 512)
  var rng = random.new(count)
  masks = List.filled_by(100, _ => random_mask(edit rng))
  picks = List.filled_by(count, _ => u32(rng.below(masks.size)))
  rows = rows_of(masks)
  expect rows.all().map(row => rows.mask_at(row)) == masks
  block = rows.block(picks)
  expect List.filled_by(block.size, lane => block.mask_at(lane)) == picks.map(row => masks[row])
  expect block.columns.all(column => 0 < column.count() < count)
  for bit, column in block.unpack(200) {
    for lane, row in picks { expect column.has(lane) == masks[row].has(bit) }
  }
}

test "columns are counted up to any bit" {
  layout = Layout { in_all: Mask { words: [1, 0] }, in_any: Mask { words: [7 | (1 << 63), 3] } }
  expect [0, 1, 2, 63, 64, 65, 128].map(bit => Int(layout.columns_below(bit)))
    == [0, 0, 1, 2, 3, 4, 5]
}
