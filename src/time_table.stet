// Tables of times in milliseconds. Nothing is rounded, so the numbers that are shown add up.
import unicode
import ./nanos { millisecond }

pub type Cell = label(Text) | figure(Text) | time(Int) | difference(Int)

// Every time gets the same number of decimal places, which is none, three or six.
pub fn format(headings: [Str], rows: [List<Cell>]) -> Text {
  require rows.size > 0

  places = rows.flat_map(row => row.map(places_needed)).max() else panic("a row has a cell")
  var lines: List<List<Text>> = [headings.map(heading => copy heading)]
  for row in rows { lines.push(row.map(cell => cell.text(places))) }
  alignments = rows[0].map(cell => if cell is :label(_) { unicode.Align.left } else { :right })
  unicode.format_table(lines, alignments)
}

fn places_needed(cell: Cell) -> Int {
  match cell {
    :time(time) | :difference(time) if time % 1000 != 0 => 6
    :time(time) | :difference(time) if time % millisecond != 0 => 3
    else => 0
  }
}

fn Cell.text(self, places: Int) -> Text {
  match self {
    :label(text) | :figure(text) => text
    :time(time) => milliseconds(time, places)
    :difference(time) => "{sign(time)}{milliseconds(time.abs(), places)}"
  }
}

pub fn sign(number: Int) -> Str {
  if number > 0 { "+" } else if number < 0 { "-" } else { "" }
}

fn milliseconds(time: Int, places: Int) -> Text {
  whole = (time / millisecond).with_commas()
  if places == 0 { whole } else { "{whole}.{(time % millisecond).zero_pad(6)[..places]}" }
}

test "a table has as many places as its finest time needs" {
  expect format(["name", "ms"], [[:label("a"), :time(1_234_000_000)]])
    == "name     ms\na     1,234\n"
  expect format(["a", "b"], [[:time(0), :difference(-5000)]]) == "    a       b\n0.000  -0.005\n"
  expect format(["a"], [[:difference(1_000_001)]]) == "        a\n+1.000001\n"
}
