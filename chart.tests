fn life(label: Str) -> Series {
  history: List<Census> = [
    Census { writes: 0, single_pages: 10, pairs: 0, unpaired_pages: 0 },
    Census { writes: 500, single_pages: 1, pairs: 4, unpaired_pages: 1 },
    Census { writes: 1000, single_pages: 0, pairs: 1, unpaired_pages: 8 },
  ]

  Series { label, history }
}

test "the table has a row for each census" {
  expect csv_table([life("a, b")]).lines() == [
    "label,writes,capacity,single_pages,pairs,unpaired_pages",
    `"a, b",0,9,10,0,0`,
    `"a, b",500,4,1,4,1`,
    `"a, b",1000,0,0,1,8`,
  ]
}

test "the text chart steps down where capacity was lost" {
  lines = text([life("paired")]).lines()
  expect lines[1] == "100% |"
  expect lines[2] == " 90% |{".".repeat(30)}"
  expect lines[7] == " 40% |{" ".repeat(30)}{".".repeat(30)}"
  expect lines[11] == "  0% |{" ".repeat(60)}."
  expect lines[13].ends_with(" 1,000 acknowledged writes")
  expect lines[14] == "      . paired"
}

test "the SVG steps down where capacity was lost, and escapes its labels" {
  file = svg([life("<pairs> & patches")])
  expect file.contains("M0 32 H320 V192 H640 V320")
  expect file.contains(">&lt;pairs&gt; &amp; patches</text>")
  expect file.contains(">200</text>") and file.contains(">1,000</text>")
}

test "a chart of the later part of a history starts at write 0" {
  lines = text([Series { label: "later", history: life("whole").history[1..] }]).lines()
  expect lines[7] == " 40% |{".".repeat(60)}"
  expect lines[11] == "  0% |{" ".repeat(60)}."
  expect lines[1..12].sum(line => line.count(".")) == 61
}

test "a line stops where its history does" {
  expect life("short").heights(4000, 8, 10) == [9, 4, 0]
}

expect [1, 6, 7, 13, 31, 61].map(tick_step) == [1, 1, 2, 5, 10, 20]

test "any series can be drawn, even an empty or unsorted one" (lives: List<Series>) {
  expect svg(lives).ends_with("</svg>\n")
  expect text(lives).starts_with(title)
}

// A life of 1,100 writes, which doesn't end on a tick.
fn longer_life() -> Series {
  history: List<Census> = [
    Census { writes: 0, single_pages: 2, pairs: 0, unpaired_pages: 0 },
    Census { writes: 1100, single_pages: 0, pairs: 1, unpaired_pages: 0 },
  ]

  Series { label: "longer", history }
}

test "series share the longest one's scale in the text chart, and each has its own symbol" {
  lines = text([longer_life(), life("shorter")]).lines()
  expect lines[2] == " 90% |{"+".repeat(28)}"
  expect lines[6] == " 50% |{".".repeat(60)}"
  expect lines[11] == "  0% |{" ".repeat(55)}+    ."
  expect lines[13].ends_with(" 1,100 acknowledged writes")
  expect lines[14..] == ["      . longer", "      + shorter"]
}

test "the SVG's lines are drawn to the scale of its axes, and each has its own color" {
  file = svg([longer_life(), life("shorter")])
  for (y, label) in [(4, "100%"), (164, "50%"), (324, "0%")] {
    expect file.contains("<text x='-8' y='{y}' text-anchor='end'>{label}<")
  }

  for (x, label) in [(0, "0"), (320, "600"), (640, "1,200")] {
    expect file.contains("<text x='{x}' y='340' text-anchor='middle'>{label}<")
  }

  // 500, 1,000 and 1,100 writes fall at 266.7, 533.3 and 586.7. Each line ends with its legend.
  expect file.contains("M0 160 H587 V320 H587 M0 386 h24' fill='none' stroke='#d55e00'")
  expect file.contains("M0 32 H267 V192 H534 V320 H534 M0 406 h24' fill='none' stroke='#009e73'")
  expect file.contains("y='390'>longer<") and file.contains("y='410'>shorter<")
}

// The history of a device that refused its first write.
fn shortest_life() -> Series {
  history: List<Census> = [
    Census { writes: 0, single_pages: 10, pairs: 0, unpaired_pages: 0 },
    Census { writes: 0, single_pages: 1, pairs: 0, unpaired_pages: 9 },
  ]

  Series { label: "dead", history }
}

test "a device that dies at its first write is drawn as a drop" {
  expect svg([shortest_life(), life("other")]).contains("'M0 32 H1 V320 H1 ")
}

// A history of 20 pages, from the writes between its changes and the single pages after each.
fn life_of(changes: [(u8, u8)]) -> Series {
  var history: List<Census> = [Census { writes: 0, single_pages: 20, pairs: 0, unpaired_pages: 0 }]
  var writes = 0
  for (wait, pages) in changes {
    writes += wait
    single_pages = Int(pages) % 21
    history.push(Census { writes, single_pages, pairs: 0, unpaired_pages: 20 - single_pages })
  }

  Series { label: "any", history }
}

test "every line runs from its first capacity to its last, and shows the true one between" (
  changes: List<(u8, u8)>,
  other: List<(u8, u8)>,
) {
  series = life_of(changes)
  end = longest_life([series, life_of(other)])
  columns = each(text_columns, plot_width)

  // With a row for each page, a height is a capacity.
  heights = series.heights(end, columns, 20)
  expect heights.size >= 2  // An SVG shows nothing of a line with one point.
  expect heights.first() == series.history.first()?.capacity()
  expect heights.last() == series.history.last()?.capacity()
  for column in 1..heights.size {
    census = series.history.last_where(census => census.writes * columns <= end * column)
    expect heights[column] == census?.capacity()
  }
}

test "the text chart credits no write to a device that acknowledged none" {
  expect text([shortest_life()]).lines()[13].ends_with(" 0 acknowledged writes")
}

test "the text chart's axis ends at the most writes in any census" (lives: List<List<(u8, u8)>>) {
  series = lives.map(changes => life_of(changes))
  most = series.flat_map(one => one.history.map(census => census.writes)).max() else 0
  expect text(series).lines()[13].ends_with(" {most.with_commas()} acknowledged writes")
}

test "a sweep from 0 to 6 spares doesn't draw its two ends alike" {
  legend = text(List.filled_by(7, spares => life("{spares} spares"))).lines()[14..]
  expect legend[0].words().first() != legend[6].words().first()
}

test "the first 24 series each look like no other, however many follow" {
  lives = List.filled(each(1, 7, 24, 25, 100), life("same"))
  text_looks = text(lives).lines()[14..].map(line => copy line)
  svg_looks = svg(lives).lines().filter_map(line => copy try line.cut_text(" h24' ").1)
  for looks in [text_looks, svg_looks] {
    expect looks.size == lives.size
    for look in looks.first_items(24) { expect looks.count(other => other == look) == 1 }
  }
}

test "the series after the 24th are question marks, or gray" {
  lives = List.filled(26, life("same"))
  expect text(lives).lines()[14 + 23..] == ["      S same", "      ? same", "      ? same"]

  paths = svg(lives).lines().filter(line => line.contains(" h24' "))
  expect paths.size == 26
  for index, path in paths { expect path.contains("stroke='#888'") == (index >= 24) }
}

test "no label puts a character in the SVG that XML forbids" {
  forbidden = each("\u{0}", "\u{8}", "\u{b}", "\u{c}", "\u{1b}", "\u{1f}", "\u{fffe}", "\u{ffff}")
  expect svg([life("6 µs{forbidden}")]).contains(">6 µs\u{fffd}</text>")
}

test "any label makes an SVG of XML's characters, with the same tags" (label: Text) {
  file = svg([life(label)])

  // This is the production Char of XML 1.0.
  for char in file.chars {
    expect Int(char) is 0x9 | 0xa | 0xd | 0x20..=0xd7ff | 0xe000..=0xfffd | 0x10000..=0x10ffff
  }

  plain = svg([life("")])
  expect file.count("<") == plain.count("<") and file.count(">") == plain.count(">")
  expect file.count("&") == ["&amp;", "&lt;", "&gt;"].sum(entity => file.count(entity))
}
