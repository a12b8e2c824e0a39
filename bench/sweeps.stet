// Checks that rearranging takes a few hundred bytes an edit, in any order. A run draws some sweeps
// of edits from the seed that it's given, and exits with 1 if they took more than that on average.

import random
import sheet { Sheet }
import ./measure { peak_bytes }

const edits_in_a_sweep = 10_000
const most_bytes_an_edit = 600

// The allocator takes memory from the system in large pieces.
const allowance = 1 << 20

// Some are on each side of a limit on the runs that go in a list.
const lengths = [1, 1, 1, 2, 9, 48, 49, 128, 129, 1000]

type Edit = insert | delete | move
type Course = down | up | scattered

// Each edit is of `count` rows, and leaves `gap` rows alone before the next.
data Sweep { change: Edit, course: Course, count: Int, gap: Int }

fn Sweep.draw(edit rng: random.Rng) -> Sweep {
  Sweep {
    change: Edit.all[rng.below(3)],
    course: Course.all[rng.below(3)],
    count: lengths[rng.below(lengths.size)],
    gap: lengths[rng.below(lengths.size)],
  }
}

fn Sweep.make(self, edit grid: Sheet<Int>, edit rng: random.Rng) {
  stride = match @change {
    :insert => if @course is :up { @gap } else { @gap + @count }
    :delete => if @course is :up { @gap + @count } else { @gap }
    :move => 2 * @gap + @count
  }

  for n in 0..edits_in_a_sweep {
    at = match @course {
      :down => n * stride
      :up => (edits_in_a_sweep - n) * stride
      :scattered => rng.below(edits_in_a_sweep * stride)
    }

    _ = match @change {
      :insert => grid.insert(:rows, at, @count)
      :delete => grid.delete(:rows, at, @count)
      :move => grid.move(:rows, at, at + @gap, @count)
    }
  }
}

fn main() -> u8 {
  seed = Env.args()[0].to_u64() else panic("give it a seed")
  var rng = random.new(seed)
  var grid = Sheet<Int>.new(if seed % 2 == 0 { 1 << 30 } else { 1 << 62 }, 1)
  start = peak_bytes()
  for done in 1..=3 {
    sweep = Sweep.draw(edit rng)
    sweep.make(edit grid, edit rng)
    bytes = (peak_bytes() - start - allowance) / (done * edits_in_a_sweep)
    if bytes > most_bytes_an_edit {
      Console.print("seed {seed}: {bytes} bytes an edit, after sweep {done}, {sweep}")
      return 1
    }
  }

  0
}
