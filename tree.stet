// A counted tree, which holds the identities of an axis's lines in order.
//
// It's a B-tree with wide branches, so that a few hundred thousand lines need only one. A leaf is
// either a run of consecutive identities, of any length, or a list that short runs have been merged
// into. So the tree's size depends on how often it has been cut, and not on how many lines it
// holds.

// The identities first, first + 1 and so on, up to but not including end.
pub data Run { first: Int, end: Int } where 0 <= first < end

pub fn Run.count(self) -> Int { @end - @first }

pub spec fn Run.has(self, id: Int) -> Bool { @first <= id < @end }

// A run, and the position of its first line.
pub data Placed { run: Run, start: Int } where 0 <= start <= Int.max_value() - (run.end - run.first)

pub fn Placed.position_of(self, id: Int) -> Int {
  require @run.first <= id < @run.end

  @start + (id - @run.first)
}

// The most children in a branch, identities in a list, and identities in a run that's put in a
// list. Tests lower these, to get deep trees from a few lines.
pub data Limits { children: Int = 256, listed: Int = 2048, short_run: Int = 128 }

// Only the root can be empty. A run whose identities don't fit a u32 is never listed.
pub type Tree = run(Run) | listed(List<u32>) | branch(Box<Branch>)

// Its children are all leaves, or all branches of the same height.
type Branch {
  children: List<Tree>,
  // The position of each child's first line, and then the number of lines.
  starts: List<Int> = [],
  // A guess at the child that holds a position, for each `position >> shift`.
  guide: List<u16> = [],
  shift: Int where 0 <= it < 64 = 0,
  // How many lines have come or gone since the guide was made.
  drift: Int = 0,
}

// A swap makes the lines from low to middle change places with those from middle to high.
pub type Edit =
  | insert(at: Int, lines: Run)
  | delete(low: Int, high: Int)
  | swap(low: Int, middle: Int, high: Int)

fn Edit.bounds(self) -> (Int, Int) {
  match self {
    :insert(at, _) => (at, at)
    :delete(low, high) | :swap(low, _, high) => (low, high)
  }
}

fn Edit.counted_from(self, start: Int) -> Edit {
  match self {
    :insert(at, lines) => :insert(at - start, lines)
    :delete(low, high) => :delete(low - start, high - start)
    :swap(low, middle, high) => :swap(low - start, middle - start, high - start)
  }
}

pub fn Tree.new(count: Int) -> Tree {
  if count == 0 { :listed([]) } else { :run(Run { first: 0, end: count }) }
}

pub fn Tree.count(self) -> Int {
  match self {
    :run(run) => run.count()
    :listed(ids) => ids.size
    :branch(branch) => branch.starts[branch.children.size]
  }
}

// A leaf's identities.
pub type Leaf = run(Run) | listed([u32])

// Returns the leaf that holds a position, and how far into the leaf that is.
pub inline fn Tree.find(self, position: Int) -> (Leaf, Int) {
  var node: read Tree = self, offset = position
  loop {
    match node {
      :listed(ids) => return (:listed(ids), offset)
      :run(run) => return (:run(run), offset)
      :branch(branch) => {
        index = branch.find(offset)
        offset -= branch.starts[index]
        node = branch.children[index]
      }
    }
  }
}

// Returns the index of the child that holds a position. That's the last one for the branch's end.
inline fn Branch.find(self, position: Int) -> Int {
  guess = Int(@guide.get(position >> @shift) else 0)
  if position < @starts[guess + 1] {
    if position >= @starts[guess] { return guess }
  } else if @starts.get(guess + 2) is some(end) and position < end {
    return guess + 1
  }

  @search(position)
}

fn Branch.search(self, position: Int) -> Int {
  @starts[1..@children.size].partition_point(start => start <= position)
}

// Makes an edit that involves at least one line.
pub fn Tree.apply(edit self, change: Edit, limits: Limits) {
  if not @try_to_apply(change, limits) {
    var root = Branch.of([replace(edit self, :listed([]))])
    root.rearrange(change, limits)
    self = :branch(Box.of(root))
  }

  if @is_overfull(limits) {
    rest = @split_in_half()
    self = :branch(Box.of(Branch.of([replace(edit self, :listed([])), rest])))
  }

  while edit self is :branch(root) and root.children.size <= 1 {
    only = root.children.pop() else Tree.listed([])
    self = only
  }
}

// Returns false, and leaves the lines as they were, if this is a leaf that would have to be cut.
// Otherwise it may end up empty or overfull, which is for its parent to mend.
fn Tree.try_to_apply(edit self, change: Edit, limits: Limits) -> Bool {
  if change is :insert(at, lines) and at == @count() and @is_continued_by(lines) {
    @absorb(:run(lines), limits)
    return true
  }

  if edit self is :branch(branch) {
    branch.apply(change, limits)
    return true
  }

  if not @is_listable(limits) { return false }
  match change {
    :insert(at, lines) => {
      if @count() == 0 or not Tree.run(lines).is_listable(limits) { return false }
      @as_list().replace_range(at, at, listed(lines))
    }
    :delete(low, high) => @as_list().remove_range(low, high)
    :swap(low, middle, high) => @as_list()[low..high].rotate_left(middle - low)
  }

  true
}

fn Branch.of(take children: List<Tree>) -> Branch {
  var branch = Branch { children }
  branch.recount()
  branch
}

fn Branch.apply(edit self, change: Edit, limits: Limits) {
  (low, high) = change.bounds()

  // An insertion between two children goes to the first, whose run it may continue.
  index = @find(if low == high { max(low - 1, 0) } else { low })
  (start, end) = (@starts[index], @starts[index + 1])
  if high > end or not @children[index].try_to_apply(change.counted_from(start), limits) {
    return @rearrange(change, limits)
  }

  if @children[index].is_overfull(limits) {
    @children.insert(index + 1, @children[index].split_in_half())
    return @mend(limits)
  }

  count = @children[index].count()
  if count == 0 or @can_merge_at(index, limits) or @can_merge_at(index + 1, limits) {
    return @mend(limits)
  }

  growth = count - (end - start)
  for edit later in @starts[index + 1..] { later += growth }
  if growth.abs() > ((1 << @shift) / 4 - @drift) { @make_guide() } else { @drift += growth.abs() }
}

// Makes an edit by cutting children where it begins and ends, and rearranging whole ones.
fn Branch.rearrange(edit self, change: Edit, limits: Limits) {
  match change {
    :insert(at, lines) => @children.insert(@cut(at), :run(lines))
    :delete(low, high) => {
      first = @cut(low)
      @children.remove_range(first, @cut(high))
    }
    :swap(low, middle, high) => {
      (first, second) = (@cut(low), @cut(middle))
      end = @cut(high)
      @children[first..end].rotate_left(second - first)
    }
  }

  @mend(limits)
}

// Makes sure that a child starts at a position, and returns its index. It leaves the guide stale.
fn Branch.cut(edit self, position: Int) -> Int {
  if position == @starts[@children.size] { return @children.size }
  index = @search(position)
  if position == @starts[index] { return index }

  @children.insert(index + 1, @children[index].split_off(position - @starts[index]))
  @starts.insert(index + 1, position)
  index + 1
}

// Removes and returns the lines from a position that's strictly inside the tree.
fn Tree.split_off(edit self, at: Int) -> Tree {
  match edit self {
    :run(run) => {
      rest = Run { first: run.first + at, end: run.end }
      run.end = rest.first
      :run(rest)
    }
    :listed(ids) => :listed(ids.split_off(at))
    :branch(branch) => {
      index = branch.cut(at)
      rest = branch.children.split_off(index)
      branch.recount()
      :branch(Box.of(Branch.of(rest)))
    }
  }
}

fn Tree.is_overfull(self, limits: Limits) -> Bool {
  match self {
    :run(_) => false
    :listed(ids) => ids.size > limits.listed
    :branch(branch) => branch.children.size > limits.children
  }
}

fn Tree.split_in_half(edit self) -> Tree {
  at = if self is :branch(branch) { branch.starts[branch.children.size / 2] } else { @count() / 2 }
  rest = @split_off(at)
  if edit self is :listed(ids) { ids.shrink_to_fit() }
  rest
}

// Drops empty children, merges the neighbors that can be merged, and counts them all again.
// allow(may-not-terminate): merging two branches only mends their children, which are a level lower
fn Branch.mend(edit self, limits: Limits) {
  var index = 0
  while index < @children.size {
    if @children[index].count() == 0 {
      @children.remove(index)
    } else if @can_merge_at(index, limits) {
      next = @children.remove(index)
      @children[index - 1].absorb(next, limits)
    } else {
      index += 1
    }
  }

  @recount()
}

// Whether the child at an index can be merged into the one before it.
inline fn Branch.can_merge_at(self, index: Int, limits: Limits) -> Bool {
  if not 0 < index < @children.size { return false }
  first = @children[index - 1]
  second = @children[index]
  if first is :branch(a) and second is :branch(b) {
    return a.children.size + b.children.size <= limits.children
  }

  (second is :run(lines) and first.is_continued_by(lines))
    or (first.is_listable(limits)
      and second.is_listable(limits)
      and first.count() + second.count() <= limits.listed)
}

fn Tree.is_continued_by(self, lines: Run) -> Bool { self is :run(run) and run.end == lines.first }

fn Tree.is_listable(self, limits: Limits) -> Bool {
  match self {
    :run(run) => run.count() <= limits.short_run and run.end <= 1 << 32
    :listed(_) => true
    :branch(_) => false
  }
}

// Appends a tree that can be merged with this one.
fn Tree.absorb(edit self, take next: Tree, limits: Limits) {
  match take next {
    :run(lines) => if edit self is :run(run) and run.end == lines.first {
      run.end = lines.end
    } else {
      @as_list().append(listed(lines))
    }
    :listed(ids) => @as_list().append(ids)
    :branch(more) => {
      :branch(branch) = edit self else panic("a branch's neighbors are branches")
      branch.children.append(take more.children)
      branch.mend(limits)
    }
  }
}

// Turns a short run into a list, and returns the list.
fn Tree.as_list(edit self) -> edit List<u32> {
  if self is :run(run) { self = :listed(listed(run)) }
  :listed(ids) = edit self else panic("only a leaf can be listed")
  ids
}

fn listed(run: Run) -> List<u32> { List.filled_by(run.count(), i => u32(run.first + i)) }

fn Branch.recount(edit self) {
  @starts.clear()
  @starts.reserve(@children.size + 1)
  var start = 0
  for child in @children {
    @starts.push(start)
    start += child.count()
  }

  @starts.push(start)
  @make_guide()
}

// Makes two to four guesses for each child, so that few span more than two children.
fn Branch.make_guide(edit self) {
  @guide.clear()
  @drift = 0
  if @children.is_empty() { return }

  count = @starts[@children.size]
  @shift = u64(count / (4 * @children.size)).bit_width()
  @guide.grow_to(((count - 1) >> @shift) + 1, 0)

  // Each child marks the first guess that could be its own, and that carries on until the next
  // mark.
  for index in 1..@children.size {
    if edit @guide.get(((@starts[index] - 1) >> @shift) + 1) is some(guess) { guess = u16(index) }
  }

  var latest: u16 = 0
  for edit guess in @guide {
    latest = max(latest, guess)
    guess = latest
  }
}
