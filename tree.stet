// A counted tree, which holds the identities of an axis's lines in order.
//
// It's a B-tree with wide branches, so that a few hundred thousand lines need only one. A leaf is
// either a run of consecutive identities, of any length, or a list that short runs have been merged
// into. So the tree's size depends on how often it has been cut, and not on how many lines it
// holds.

part proofs/tree

// The identities first, first + 1 and so on, up to but not including end.
pub data Run { first: Int, end: Int } where 0 <= first < end

pub fn Run.count(self) -> Int { @end - @first }

pub spec fn Run.has(self, id: Int) -> Bool { @first <= id < @end }

// A run, and the position of its first line.
pub data Placed { run: Run, start: Int } where 0 <= start <= Int.max_value() - (run.end - run.first)

pub spec fn Placed.end(self) -> Int { @start + (@run.end - @run.first) }

pub spec fn Placed.has_position(self, position: Int) -> Bool { @start <= position < @end() }

pub fn Placed.position_of(self, id: Int) -> Int {
  require @run.first <= id < @run.end

  @start + (id - @run.first)
}

// The most children in a branch, identities in a list, and identities in a run that's put in a
// list. Tests lower these, to get deep trees from a few lines.
pub data Limits { children: Int = 256, listed: Int = 2048, short_run: Int = 128 }
  where children > 0 and listed > 0

// Lists are quicker than runs, but take 4 bytes a line, and one move can cut off three runs. So
// only the shorter ones are listed, until the edits so far would pay for listing the whole axis.
pub fn Limits.afforded_by(self, edits: Size, lines: Int) -> Limits {
  if lines / 128 <= edits { self } else { Limits { ..self, short_run: min(@short_run, 48) } }
}

// Only the root can be empty. A run whose identities don't fit a u32 is never listed.
pub type Tree = run(Run) | listed(List<u32>) | branch(Box<Branch>)

// Its children are all leaves, or all branches of the same height.
type Branch {
  children: List<Tree>,
  // The position of each child's first line, and then the number of lines.
  starts: List<Int> = [],
  // A guess at the child that holds a position, for each `position >> shift`.
  guide: List<u16> = [],
  shift: Int where 0 <= it <= 61 = 0,
  // How many lines have come or gone since the guide was made.
  drift: Int where 0 <= it <= 1 << 61 = 0,
  height: ProofOnly<Height>,
}

// A leaf's height is 0.
spec data Height { levels: Int }

// The identities in order. Every claim about a tree's contents is in terms of this list.
pub spec fn Tree.ids(self) -> [Int] {
  match self {
    :run(run) => range_list(run.first, run.end)
    :listed(ids) => widened(ids)
    :branch(branch) => branch.children.flat_map(child => child.ids())
  }
}

spec fn widened(ids: [u32]) -> [Int] { ids.map(id => Int(id)) }

spec fn joined(trees: [Tree]) -> [Int] { trees.flat_map(tree => tree.ids()) }

spec fn Branch.levels(self) -> Int { @height.levels }

spec fn Tree.height(self) -> Int {
  if self is :branch(branch) { branch.height.levels } else { 0 }
}

pub spec fn Tree.is_valid(self) -> Bool {
  @is_sound() and (self is not :branch(_) or @ids().size > 0)
}

// Every branch is counted correctly and has no empty child, and all the leaves are equally deep.
spec fn Tree.is_sound(self) -> Bool {
  :branch(branch) = self else return true
  branch.is_counted() and branch.height.levels > 0 and every child in branch.children {
    child.is_sound() and child.height() == branch.height.levels - 1 and child.ids().size > 0
  }
}

spec fn Branch.is_sound(self) -> Bool { @is_counted() and @is_level() and are_filled(@children) }

spec fn Branch.is_level(self) -> Bool {
  @height.levels > 0
    and every child in @children { child.is_sound() and child.height() == @height.levels - 1 }
}

spec fn are_filled(trees: [Tree]) -> Bool {
  every tree in trees { tree.ids().size > 0 }
}

spec fn Branch.is_counted(self) -> Bool {
  @starts.size == @children.size + 1
    and every i in 0..@starts.size { @starts[i] == start_of(@children, i) }
}

spec fn start_of(trees: [Tree], index: Int) -> Int {
  opaque

  claim result >= 0

  if 0 <= index <= trees.size { joined(trees[..index]).size } else { 0 }
}

// A change to a tree's list of identities. A swap makes the lines from low to middle change places
// with those from middle to high.
pub type Splice =
  | insert(at: Int, lines: Run)
  | delete(low: Int, high: Int)
  | swap(low: Int, middle: Int, high: Int)

// Whether the splice involves at least one line, and can be made to this many.
pub spec fn Splice.fits(self, count: Int) -> Bool {
  match self {
    :insert(at, lines) => 0 <= at <= count and count + lines.end - lines.first <= Int.max_value()
    :delete(low, high) => 0 <= low < high <= count
    :swap(low, middle, high) => 0 <= low < middle < high <= count
  }
}

// What the splice does to a plain list.
pub spec fn Splice.applied_to(self, ids: [Int]) -> [Int] {
  if not @fits(ids.size) { return ids }
  match self {
    :insert(at, lines) => ids[..at] + range_list(lines.first, lines.end) + ids[at..]
    :delete(low, high) => ids[..low] + ids[high..]
    :swap(low, middle, high) => ids[..low] + ids[middle..high] + ids[low..middle] + ids[high..]
  }
}

fn Splice.bounds(self) -> (Int, Int) {
  match self {
    :insert(at, _) => (at, at)
    :delete(low, high) | :swap(low, _, high) => (low, high)
  }
}

fn Splice.counted_from(self, start: Int) -> Splice {
  proved require start >= 0 and match self {
    :insert(at, _) => at >= 0
    :delete(low, high) => low >= 0 and high >= 0
    :swap(low, middle, high) => low >= 0 and middle >= 0 and high >= 0
  }

  match self {
    :insert(at, lines) => :insert(at - start, lines)
    :delete(low, high) => :delete(low - start, high - start)
    :swap(low, middle, high) => :swap(low - start, middle - start, high - start)
  }
}

pub fn Tree.new(count: Int) -> Tree {
  require count >= 0
  claim result.is_valid() and result.ids() == range_list(0, count)

  if count == 0 { :listed([]) } else { :run(Run { first: 0, end: count }) }
}

internal fn Tree.count(self) -> Int {
  proved require @is_sound()
  claim result == @ids().size

  match self {
    :run(run) => run.count()
    :listed(ids) => ids.size
    :branch(branch) => branch.starts[branch.children.size]
  }
}

// A leaf's identities.
pub type Leaf = run(Run) | listed([u32])

pub spec fn Leaf.ids(self) -> [Int] {
  match self {
    :run(run) => range_list(run.first, run.end)
    :listed(ids) => widened(ids)
  }
}

// Whether the leaf's identities are those from a position on.
pub spec fn Leaf.is_at(self, all: [Int], start: Int) -> Bool {
  0 <= start <= all.size - @ids().size and every i in 0..@ids().size { all[start + i] == @ids()[i] }
}

// Returns the leaf that holds a position, and how far into the leaf that is.
internal inline fn Tree.find(self, position: Int) -> (Leaf, Int) {
  proved require @is_sound() and 0 <= position < @ids().size
  claim 0 <= result.1 < result.0.ids().size and result.0.is_at(@ids(), position - result.1)

  var node: read Tree = self, offset = position
  loop {
    invariant node.is_sound() and 0 <= offset < node.ids().size
    invariant 0 <= position - offset <= @ids().size - node.ids().size
    invariant every i in 0..node.ids().size { @ids()[position - offset + i] == node.ids()[i] }
    decreases node.height()

    match node {
      :listed(ids) => return (:listed(ids), offset)
      :run(run) => return (:run(run), offset)
      :branch(branch) => {
        index = branch.find(offset)
        proof child_is_at_its_start(branch.children, index)
        offset -= branch.starts[index]
        node = branch.children[index]
      }
    }
  }
}

// Returns the index of the child that holds a position.
inline fn Branch.find(self, position: Int) -> Int {
  proved require @is_counted() and 0 <= position < joined(@children).size
  claim 0 <= result < @children.size and @starts[result] <= position < @starts[result + 1]

  guess = Int(@guide.get(position >> @shift) else 0)
  if @starts.get(guess + 1) is some(end) and position < end {
    if position >= @starts[guess] { return guess }
  } else if @starts.get(guess + 2) is some(end) and position < end {
    return guess + 1
  }

  @search(position)
}

fn Branch.search(self, position: Int) -> Int {
  proved require @is_counted() and 0 <= position < joined(@children).size
  claim 0 <= result < @children.size and @starts[result] <= position < @starts[result + 1]

  proof starts_span_the_lines(@children)
  @starts[1..@children.size].partition_point(start => start <= position)
}

// Makes an edit that involves at least one line.
internal fn Tree.apply(edit self, change: Splice, limits: Limits) {
  proved require @is_valid() and change.fits(@ids().size)
  claim @is_valid() and @ids() == change.applied_to((old self).ids())

  spec wanted = change.applied_to(@ids())
  if not @try_to_apply(change, limits) {
    var root = Branch.above(replace(edit self, :listed([])))
    root.rearrange(change, limits)
    self = :branch(Box.of(root))
  }

  if @is_overfull(limits) {
    rest = @split_in_half()
    height: ProofOnly<Height> = proof_only(Height { levels: @height() + 1 })
    self = :branch(Box.of(Branch.of([replace(edit self, :listed([])), rest], height)))
  }

  while edit self is :branch(root) and root.children.size <= 1 {
    invariant @is_sound() and @ids() == wanted
    decreases @height()

    only = root.children.pop() else Tree.listed([])
    self = only
  }
}

// Returns false, and leaves the lines as they were, if this is a leaf that would have to be cut.
// Otherwise it may end up empty or overfull, which is for its parent to mend.
fn Tree.try_to_apply(edit self, change: Splice, limits: Limits) -> Bool {
  proved require @is_valid() and change.fits(@ids().size)
  claim @is_sound() and @height() == (old self).height()
  claim result or self is not :branch(_)
  claim @ids() == if result { change.applied_to((old self).ids()) } else { (old self).ids() }

  if change is :insert(at, lines) and at == @count() and @is_continued_by(lines) {
    @absorb(:run(lines), limits)
    return true
  }

  if edit self is :branch(branch) {
    branch.apply(change, limits)
    return true
  }

  if not @is_listable(limits) { return false }
  match change {
    :insert(at, lines) => {
      if @count() == 0 or not Tree.run(lines).is_listable(limits) { return false }
      @as_list().replace_range(at, at, listed(lines))
    }
    :delete(low, high) => {
      edit ids = @as_list()
      ids.remove_range(low, high)
      if high - low > ids.size { ids.shrink_to_fit() }
    }
    :swap(low, middle, high) => @as_list()[low..high].rotate_left(middle - low)
  }

  true
}

fn Branch.of(take children: List<Tree>, height: ProofOnly<Height>) -> Branch {
  proved require every child in children { child.is_sound() }
  proved require joined(children).size <= Int.max_value()
  claim identical(result.children, old children) and result.height == height and result.is_counted()

  var branch = Branch { children, height }
  branch.recount()
  branch
}

// Returns a branch that has the lines of a tree, and is one level higher.
fn Branch.above(take tree: Tree) -> Branch {
  proved require tree.is_sound()
  claim result.is_counted() and result.is_level() and joined(result.children) == (old tree).ids()
  claim result.height.levels == (old tree).height() + 1

  height: ProofOnly<Height> = proof_only(Height { levels: tree.height() + 1 })
  Branch.of([tree], height)
}

fn Branch.apply(edit self, change: Splice, limits: Limits) {
  proved require @is_sound() and change.fits(joined(@children).size) and joined(@children).size > 0
  claim @is_sound() and @height == old @height
  claim joined(@children) == change.applied_to(joined(old @children))

  (low, high) = change.bounds()

  // An insertion between two children goes to the first, whose run it may continue.
  index = @find(if low == high { max(low - 1, 0) } else { low })
  (start, end) = (@starts[index], @starts[index + 1])
  spec before = @children
  proof child_is_at_its_start(before, index)
  if high > end { return @rearrange(change, limits) }

  inner = change.counted_from(start)
  is_applied = @children[index].try_to_apply(inner, limits)
  proof replace_child(before, index, @children)
  if not is_applied { return @rearrange(change, limits) }

  if @children[index].is_overfull(limits) {
    spec whole = @children
    rest = @children[index].split_in_half()
    @children.insert(index + 1, rest)
    proof split_child(whole, index, @children)
    return @mend(limits)
  }

  count = @children[index].count()
  if count == 0 or @can_merge_at(index, limits) or @can_merge_at(index + 1, limits) {
    return @mend(limits)
  }

  growth = count - (end - start)
  proof starts_are_in_order(@children)
  add_to_all(edit @starts[index + 1..], growth)
  if growth.abs() > ((1 << @shift) / 4 - @drift) { @make_guide() } else { @drift += growth.abs() }
}

inline fn add_to_all(edit starts: [Int], growth: Int) {
  proved require every start in starts { 0 <= start + growth <= Int.max_value() }
  claim every i in 0..starts.size { starts[i] == (old starts)[i] + growth }

  for edit start in starts { start += growth }
}

// Makes an edit by cutting children where it begins and ends, and rearranging whole ones.
fn Branch.rearrange(edit self, change: Splice, limits: Limits) {
  proved require @is_counted() and @is_level() and change.fits(joined(@children).size)
  proved require change is not :insert(_, _) or @height.levels == 1
  claim @is_sound() and @height == old @height
  claim joined(@children) == change.applied_to(joined(old @children))

  match change {
    :insert(at, lines) => {
      index = @cut(at)
      proof cut_at(@children, index)
      @children.insert(index, :run(lines))
    }
    :delete(low, high) => {
      (first, end) = (@cut(low), @cut(high))
      proof {
        cut_at(@children, first)
        cut_at(@children, end)
      }

      @children.remove_range(first, end)
    }
    :swap(low, middle, high) => {
      (first, second, end) = (@cut(low), @cut(middle), @cut(high))
      proof starts_are_in_order(@children)
      spec before = @children
      @children[first..end].rotate_left(second - first)
      proof swap_children(before, first, second, end, @children)
    }
  }

  prove joined(@children) == change.applied_to(joined(old @children))
  @mend(limits)
}

// Makes sure that a child starts at a position, and returns its index. It leaves the guide stale.
fn Branch.cut(edit self, position: Int) -> Int {
  proved require @is_counted() and @is_level() and 0 <= position <= joined(@children).size
  claim @is_counted() and @is_level() and @height == old @height
  claim joined(@children) == joined(old @children)
  claim if are_filled(old @children) { are_filled(@children) }
  claim 0 <= result < @starts.size and @starts[result] == position

  // The earlier children keep their indexes.
  claim @starts.size >= old @starts.size and every i, start in old @starts {
    if start < position { @starts[i] == start }
  }

  proof { starts_are_in_order(@children) }

  if position == @starts[@children.size] { return @children.size }
  index = @search(position)
  if position == @starts[index] { return index }

  spec before = @children
  rest = @children[index].split_off(position - @starts[index])
  @children.insert(index + 1, rest)
  @starts.insert(index + 1, position)
  proof split_child(before, index, @children)
  index + 1
}

// Removes and returns the lines from a position that's strictly inside the tree.
fn Tree.split_off(edit self, at: Int) -> Tree {
  proved require @is_sound() and 0 < at < @ids().size
  claim @is_sound() and @height() == (old self).height() and @ids() == (old self).ids()[..at]
  claim result.is_sound()
    and result.height() == @height()
    and result.ids() == (old self).ids()[at..]

  match edit self {
    :run(run) => {
      rest = Run { first: run.first + at, end: run.end }
      run.end = rest.first
      :run(rest)
    }
    :listed(ids) => {
      rest = ids.split_off(at)
      ids.shrink_to_fit()  // Or each piece that's cut from a list's front would keep all its room.
      :listed(rest)
    }
    :branch(branch) => {
      index = branch.cut(at)
      proof cut_at(branch.children, index)
      rest = branch.children.split_off(index)
      branch.recount()
      :branch(Box.of(Branch.of(rest, branch.height)))
    }
  }
}

fn Tree.is_overfull(self, limits: Limits) -> Bool {
  match self {
    :run(_) => false
    :listed(ids) => ids.size > limits.listed
    :branch(branch) => branch.children.size > limits.children
  }
}

fn Tree.split_in_half(edit self) -> Tree {
  proved require @is_sound() and @is_overfull(Limits { children: 1, listed: 1 })
  claim @is_sound() and result.is_sound() and result.height() == @height() == (old self).height()
  claim @ids() + result.ids() == (old self).ids() and @ids().size > 0 and result.ids().size > 0

  at = if self is :branch(branch) { branch.starts[branch.children.size / 2] } else { @count() / 2 }
  @split_off(at)
}

// Drops empty children, merges the neighbors that can be merged, and counts them all again.
// allow(may-not-terminate): merging two branches only mends their children, which are a level lower
fn Branch.mend(edit self, limits: Limits) {
  proved require @is_level() and joined(@children).size <= Int.max_value()
  decreases (@levels(), 0)
  claim @is_sound() and @height == old @height and joined(@children) == joined(old @children)

  var index = 0
  while index < @children.size {
    invariant 0 <= index <= @children.size and @is_level() and @height == old @height
    invariant joined(@children) == joined(old @children)
    invariant every i in 0..index { @children[i].ids().size > 0 }
    decreases @children.size - index

    spec before = @children
    proof child_is_at_its_start(before, index)
    if @children[index].count() == 0 {
      @children.remove(index)
    } else if @can_merge_at(index, limits) {
      proof { child_is_at_its_start(before, index - 1) }

      next = @children.remove(index)
      @children[index - 1].absorb(next, limits)
      proof split_child(@children, index - 1, before)
    } else {
      index += 1
    }
  }

  @recount()
}

// Whether the child at an index can be merged into the one before it.
inline fn Branch.can_merge_at(self, index: Int, limits: Limits) -> Bool {
  proved require @is_level()
  claim if result {
    0 < index < @children.size and @children[index - 1].can_absorb(@children[index])
  }

  if not 0 < index < @children.size { return false }
  first = @children[index - 1]
  second = @children[index]
  if first is :branch(a) and second is :branch(b) {
    return a.children.size + b.children.size <= limits.children
  }

  (second is :run(lines) and first.is_continued_by(lines))
    or (first.is_listable(limits)
      and second.is_listable(limits)
      and first.count() + second.count() <= limits.listed)
}

fn Tree.is_continued_by(self, lines: Run) -> Bool { self is :run(run) and run.end == lines.first }

fn Tree.is_listable(self, limits: Limits) -> Bool {
  match self {
    :run(run) => run.count() <= limits.short_run and run.end <= 1 << 32
    :listed(_) => true
    :branch(_) => false
  }
}

spec fn Tree.can_absorb(self, next: Tree) -> Bool {
  (self is :branch(_) and next is :branch(_))
    or (self is :run(run) and next is :run(lines) and run.end == lines.first)
    or (@has_small_ids() and next.has_small_ids())
}

spec fn Tree.has_small_ids(self) -> Bool {
  self is :listed(_) or (self is :run(run) and run.end <= 1 << 32)
}

// Appends a tree that can be merged with this one.
fn Tree.absorb(edit self, take next: Tree, limits: Limits) {
  proved require @is_sound()
    and next.is_sound()
    and @height() == next.height()
    and @can_absorb(next)
  proved require @ids().size + next.ids().size <= Int.max_value()
  decreases (@height(), 1)
  claim @is_sound() and @height() == (old self).height()
  claim @ids() == (old self).ids() + (old next).ids()

  match take next {
    :run(lines) => if edit self is :run(run) and run.end == lines.first {
      run.end = lines.end
    } else {
      @as_list().append(listed(lines))
    }
    :listed(ids) => @as_list().append(ids)
    :branch(more) => {
      :branch(branch) = edit self else never
      branch.children.append(take more.children)
      branch.mend(limits)
    }
  }
}

// Turns a short run into a list, and returns the list.
fn Tree.as_list(edit self) -> edit List<u32> {
  if self is :run(run) { self = :listed(listed(run)) }
  :listed(ids) = edit self else panic("only a leaf can be listed")
  ids
}

fn listed(run: Run) -> List<u32> {
  proved require run.end <= 1 << 32
  claim widened(result) == range_list(run.first, run.end)

  List.filled_by(run.count(), i => u32(run.first + i))
}

fn Branch.recount(edit self) {
  proved require every child in @children { child.is_sound() }
  proved require joined(@children).size <= Int.max_value()
  claim @is_counted() and identical(@children, old @children) and @height == old @height

  @starts.clear()
  @starts.reserve(@children.size + 1)
  var start = 0
  for index, child in @children {
    invariant start == start_of(@children, index) and @starts.size == index

    @starts.push(start)
    start += child.count()
  }

  @starts.push(start)
  @make_guide()
}

// Makes two to four guesses for each child, so that few span more than two children. A wrong guess
// only costs `find` a search.
fn Branch.make_guide(edit self) {
  proved require @is_counted()
  claim identical(@children, old @children) and @starts == old @starts and @height == old @height

  @guide.clear()
  @drift = 0
  if @children.is_empty() { return }

  count = @starts[@children.size]
  @shift = u64(count / (4 * @children.size)).bit_width()
  @guide.grow_to(((count - 1) >> @shift) + 1, 0)

  // Each child marks the first guess that could be its own, and that carries on until the next
  // mark.
  for index in 1..@children.size {
    if edit @guide.get(((@starts[index] - 1) >> @shift) + 1) is some(guess) {
      guess = u16.wrap(index)
    }
  }

  var latest: u16 = 0
  for edit guess in @guide {
    latest = max(latest, guess)
    guess = latest
  }
}
