fn lineup_of(seed: u64, indexes: [Int]) -> Lineup {
  var lineup = Lineup.new(seed)
  for index in indexes {
    lineup.add(index * tile_size, Tile.new(seed, index), Tile.new(seed, index + 1))
  }

  lineup
}

fn expect_true_verdicts(batch: Batch) {
  for which, comparison in batch.comparisons {
    for row in comparison.lag..row_count {
      for lane in 0..lane_count {
        rise = rows.height_at(batch.rows[row][lane])
          - rows.height_at(batch.rows[row - comparison.lag][lane])
        holds = comparison.order == [Order.lower, :level, :higher][rise.sign() + 1]
        expect (batch.verdicts[which][row] >> lane) & 1 == u32(holds)
      }
    }
  }
}

fn expect_the_terrain(seed: u64, indexes: [Int], stride: Stride, only_last: Bool = false) {
  lineup = lineup_of(seed, indexes)
  ridges = indexes.map(index => terrain.heights(seed, index * tile_size, (index + 2) * tile_size))
  comparisons =
    Order.all.flat_map(order => [1, 3, group_size].map(lag => Comparison { lag, order }))
  var block = Batch.new(stride, comparisons), blocks = List<Int>()
  block.begin(lineup, only_last)
  while block.next_offset() < tile_size {
    block.draw_next_block(lineup)
    offset = block.offset()
    blocks.push(offset)
    expect_true_verdicts(block)
    if stride == 2 {
      for row in 0..row_count - 1 { _ = block.draw_gap(lineup, row) }
    }

    for lane, ridge in ridges {
      for point in 0..=(row_count - 1) * stride {
        expect rows.height_at(block.rows[row_of(point, stride)][lane]) == ridge[offset + point]
      }
    }
  }

  points_per_block = block_size * stride
  all = List.filled_by(tile_size / points_per_block, at => at * points_per_block)
  expect blocks == all.last_items(if only_last { 1 } else { all.size })
}

fn first_tiles(seed: u64, is_wanted: fn(Tile) -> Bool) -> List<Int> {
  var indexes = List<Int>(), index = 0
  while indexes.size < lane_count {
    if is_wanted(Tile.new(seed, index)) { indexes.push(index) }
    index += 1
  }

  indexes
}

test "each lane has its tile's heights, with rocks or without, and then the next tile's" {
  has_rocks = each(false, true)
  expect_the_terrain(1, first_tiles(1, tile => (tile.rock_size != 0) == has_rocks), each(1, 2))
}

test "the highest peaks and the sea have their heights" {
  stride = each(1, 2)
  expect_the_terrain(2, first_tiles(2, tile => tile.ruggedness == 16 and tile.left > 4300), stride)
  expect_the_terrain(2, first_tiles(2, tile => tile.right < 0), stride)
}

type TileIndex = Int where 0 <= it < 1 << 44

test "any tiles have their heights" (
  seed: u64,
  first: TileIndex,
  second: TileIndex,
  stride: Stride,
  only_last: Bool,
) {
  expect_the_terrain(seed, [first, second], stride, only_last)
}
