// Finds the lines near a place without looking at them all. A point is indexed as a line of no
// length.
import ./geometry { Line }

data Rectangle { left: Int, bottom: Int, right: Int, top: Int }

// The middle entry of a range is the root of that range, and `covers` surrounds all of the range.
data Entry { id: Size, own: Rectangle, covers: Rectangle }

// A balanced tree of rectangles, laid out in one list.
pub type LineIndex { entries: List<Entry> }

pub fn LineIndex.new(lines: [Line]) -> LineIndex {
  var entries = List.filled_by(lines.size, id => {
    own = around(lines[id], 0)
    Entry { id, own, covers: own }
  })

  arrange(edit entries)
  LineIndex { entries }
}

// Returns, in order, the position of every line within `distance` of this one. It only compares
// rectangles, so it may also return some that are further.
pub fn LineIndex.near(self, line: Line, distance: Int) -> List<Size> {
  var found = List<Size>()
  search(@entries, around(line, distance), edit found)
  found.sort()
  found
}

fn arrange(edit entries: [Entry]) {
  if entries.is_empty() { return }
  var covers = entries[0].own
  for entry in entries { covers = covers.union(entry.own) }

  is_wide = covers.right - covers.left > covers.top - covers.bottom
  entries.sort_by_int(entry => {
    if is_wide { entry.own.left + entry.own.right } else { entry.own.bottom + entry.own.top }
  })

  middle = entries.size / 2
  entries[middle].covers = covers
  arrange(edit entries[..middle])
  arrange(edit entries[middle + 1..])
}

fn search(entries: [Entry], area: Rectangle, edit found: List<Size>) {
  middle = entries.size / 2
  root = entries.get(middle) else return
  if not root.covers.overlaps(area) { return }
  if root.own.overlaps(area) { found.push(root.id) }
  search(entries[..middle], area, edit found)
  search(entries[middle + 1..], area, edit found)
}

fn around(line: Line, margin: Int) -> Rectangle {
  Rectangle {
    left: min(line.start.x, line.end.x) - margin,
    bottom: min(line.start.y, line.end.y) - margin,
    right: max(line.start.x, line.end.x) + margin,
    top: max(line.start.y, line.end.y) + margin,
  }
}

fn Rectangle.union(self, other: Rectangle) -> Rectangle {
  Rectangle {
    left: min(@left, other.left),
    bottom: min(@bottom, other.bottom),
    right: max(@right, other.right),
    top: max(@top, other.top),
  }
}

fn Rectangle.overlaps(self, other: Rectangle) -> Bool {
  @left <= other.right and other.left <= @right and @bottom <= other.top and other.bottom <= @top
}
