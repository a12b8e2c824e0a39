import random

const far = 1 << 62

test "the columns between the corner and a tall one take no slots" {
  var layout = Layout.new()
  layout.grow_corner(256, 2)
  layout.deepen(far, 512)
  layout.grow_corner(256, 3)
  expect [0, 1, 2, 3, far].map(id => layout.slot(id)) == [0, 1, 3, none, 2]
  expect layout.next_with_slot(3, Int.max_value()) == far and layout.next_with_slot(3, 9) == 9
}

test "the slot of a deleted column is used again" {
  var layout = Layout.new()
  for id in far..far + 100 {
    layout.deepen(id, 256)
    layout.release(id - 1)
  }

  expect layout.slot_count == 2 and layout.ids.size == 1
}

test "a layout covers just what it was told to, and gives each column its own slot" (seed: u64) {
  var rng = random.new(seed), layout = Layout.new(), heights = List.filled(20, 0)
  for _ in 0..30 {
    id = rng.below(heights.size)
    match rng.below(9) {
      0 => {
        layout.grow_corner(layout.height + 256 * rng.below(2), min(layout.width + rng.below(4), 20))
        for edit height in heights[..layout.width] { height = max(height, layout.height) }
      }
      1..=3 => {
        layout.release(id)
        if id >= layout.width { heights[id] = 0 }
      }
      4 if layout.own_height(id) > 0 => {
        height = 256 * rng.below(layout.own_height(id) / 256)
        layout.shorten(id, height)
        heights[id] = max(height, if id < layout.width { layout.height } else { 0 })
      }
      else => {
        heights[id] += 256
        layout.deepen(id, heights[id])
      }
    }

    row = rng.below(1000)
    for column, height in heights {
      at = Address { row, column }
      expect layout.height_of(column) == height and (layout.find(at) is none) == (row >= height)
      if layout.find(at) is some(inner) {
        expect inner.row == row and layout.id(inner.column) == column
      } else {
        heading = Heading.all[rng.below(2)]
        for distance in 0..layout.gap_in_row(at, heading, 20) {
          expect row >= (heights.get(heading.step(column, distance)) else 0)
        }
      }
    }
  }
}
