// Searches among things that have two ends. Long ones that slant or cross have much the same
// bounds, so a tree of plain boxes would have to try nearly all of them.
import extra/space { Bounds }
import ../geometry/triangles { Vector }

// A box for each end, of one item or of several.
pub data Span { start: Bounds<F64>, end: Bounds<F64> }

pub fn Span.between(start: Vector, end: Vector) -> Span {
  Span { start: Bounds { low: start, high: start }, end: Bounds { low: end, high: end } }
}

fn Span.empty() -> Span { Span { start: Bounds.empty(), end: Bounds.empty() } }

fn Span.union(self, other: Span) -> Span {
  Span { start: @start.union(other.start), end: @end.union(other.end) }
}

const max_leaf_size = 8

// A tree has either its items, which are indexes of spans, or two halves that have them.
pub type Tree { span: Span, items: List<Size> = [], halves: List<Tree> = [] }

// The middles of an item's two boxes.
data Entry { item: Size, ends: [Vector; 2] }

pub fn Tree.new(spans: [Span]) -> Tree {
  var entries = List.filled_by(spans.size, item => Entry {
    item,
    ends: [spans[item].start.center(), spans[item].end.center()],
  })

  grow(spans, edit entries)
}

fn grow(spans: [Span], edit entries: [Entry]) -> Tree {
  if entries.size <= max_leaf_size {
    var span = Span.empty()
    for entry in entries { span = span.union(spans[entry.item]) }
    return Tree { span, items: entries.map(entry => entry.item) }
  }

  middle = divide(edit entries)
  (low, high) = (grow(spans, edit entries[..middle]), grow(spans, edit entries[middle..]))
  Tree { span: low.span.union(high.span), halves: [low, high] }
}

// Parts the entries across the middle of their widest spread, and returns how many lie below it.
// Halving their number instead would leave the boxes huge if a few lay far from the rest.
fn divide(edit entries: [Entry]) -> Size {
  var starts = Bounds.empty<F64>(), ends = Bounds.empty<F64>()
  for entry in entries {
    starts = starts.expand_to_point(entry.ends[0])
    ends = ends.expand_to_point(entry.ends[1])
  }

  end = Int(ends.size().max_abs_component() > starts.size().max_abs_component())
  spread = [starts, ends][end]
  axis = spread.size().dominant_axis()
  var below: Size = 0
  for at in 0..entries.size {
    if entries[at].ends[end].component(axis) < spread.center().component(axis) {
      entries.swap(at, below)
      below += 1
    }
  }

  if 0 < below < entries.size { below } else { entries.size / 2 }
}

// Moves the items that pass `test` from the tree to `taken`. `may_hold` has to be true of any span
// that takes in such an item's.
pub fn Tree.take_where(
  edit self,
  may_hold: fn(Span) -> Bool,
  test: fn(Size) -> Bool,
  edit taken: List<Size>,
) {
  if not may_hold(@span) { return }
  @items.retain(item => {
    is_taken = test(item)
    if is_taken { taken.push(item) }
    not is_taken
  })

  for edit half in @halves { half.take_where(may_hold, test, edit taken) }
  @halves.retain(half => not half.items.is_empty() or not half.halves.is_empty())
}

// Whether any item passes `test`, with `may_hold` as above.
pub fn Tree.any(self, may_hold: fn(Span) -> Bool, test: fn(Size) -> Bool) -> Bool {
  may_hold(@span) and (@items.any(test) or @halves.any(half => half.any(may_hold, test)))
}

// All the items that pass `test`.
pub fn Tree.filter(self, may_hold: fn(Span) -> Bool, test: fn(Size) -> Bool) -> List<Size> {
  var found = List<Size>()
  _ = @any(may_hold, item => {
    if test(item) { found.push(item) }
    false
  })

  found
}
