// Fits people's names into a column, so that no two of them read the same there.
import unicode
import extra/tui
import ./names
import ./plan { Name }

// Returns a label for each name. One that's too long loses its end. If that leaves it reading like
// another, it loses its middle instead, and if that doesn't help either, it's numbered.
pub fn fit(full_names: [Name], width: Size) -> List<Text> {
  var labels = full_names.map(name => tui.truncate(name, width))
  var readings = labels.map(label => reading(label, width))
  for at in repeated(readings) {
    labels[at] = without_middle(full_names[at], width)
    readings[at] = reading(labels[at], width)
  }

  var taken = Set.of(readings), left_whole = Set<Text>(), number = 0
  for at in repeated(readings) {
    // A name that's plainly whole needs no number, unless another such name reads the same.
    if not labels[at].contains("…") and left_whole.add(readings[at]) { continue }
    loop {
      number += 1
      tag = " #{number}"
      labels[at] = tui.truncate(full_names[at], max(width - tag.size, 0)) + tag
      if taken.add(reading(labels[at], width + tag.size)) { break }
    }
  }

  labels
}

// What someone would read where the label is drawn. An ellipsis isn't enough to tell two apart.
fn reading(label: Str, width: Size) -> Text {
  var frame = tui.Frame.new((width, 1))
  frame.put(0, 0, label, tui.Style {})
  names.key(frame.text().replace("…", " "))
}

// Returns the positions of the readings that are there more than once.
fn repeated(readings: [Text]) -> List<Size> {
  var counts = Map<Text, Int>(), positions = List<Size>()
  for text in readings { counts.increment(text) }
  for at, text in readings {
    if counts.get(text) != 1 { positions.push(at) }
  }

  positions
}

// Keeps more of the end than of the start, since that's where the family names are.
fn without_middle(name: Str, width: Size) -> Text {
  if tui.display_width(name) <= width { return name }
  start = tui.truncate(name, width.ceil_div(3))
  var ending = ""
  for letter in reverse unicode.graphemes(name).list() {
    if tui.display_width(start + letter + ending) > width { break }
    ending.insert(0, letter)
  }

  start + ending.trim_start()
}
