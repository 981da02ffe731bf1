// Charts of usable capacity over the lives of one or more devices.

pub module

import csv
import ./pagepair { Census }

// One device's `history()`, and its name in the legend.
pub data Series { label: Text, history: List<Census> }

const title = "Usable capacity, as a share of the physical pages"
const x_title = "acknowledged writes"

// Every census as a row, for plotting with other tools.
pub fn csv_table(lives: [Series]) -> Text {
  var out = csv.Writer.for_programs(',', line_ending: :lf)
  out.write_row(["label", "writes", "capacity", "single_pages", "pairs", "unpaired_pages"])
  for life in lives {
    for census in life.history {
      out.write_cell(life.label)
      for count in [
        census.writes,
        census.capacity(),
        census.single_pages,
        census.pairs,
        census.unpaired_pages,
      ] {
        out.write_cell("{count}")
      }

      out.end_row()
    }
  }

  out.take_text()
}

const text_columns = 60
const text_rows = 10
const symbols = ".+#ox*ABCDEFGHIJKLMNPQRS".char_list()

// A chart for a terminal. Where series meet, the later one is on top. Any after the 24th are drawn
// as question marks.
pub fn text(lives: [Series]) -> Text {
  end = longest_life(lives)
  var grid = List.filled(text_rows + 1, List<Text>.filled(text_columns + 1, " ")), legend = ""
  for index, life in lives {
    symbol = "{symbols.get(index) else '?'}"
    for column, height in life.heights(end, text_columns, text_rows) {
      grid[height][column] = symbol
    }

    legend.add("      {symbol} {life.label}\n")
  }

  var out = "{title}\n"
  for height, row in reverse grid {
    percent = "{height * 100 / text_rows}%"
    out.add("{percent.pad_start(4)} |{row.join("").trim_end()}\n")
  }

  last_label = "{end.with_commas()} {x_title}"
  out.add("     +{"-".repeat(text_columns + 1)}\n")
  out.add("      0{last_label.pad_start(text_columns)}\n")
  out + legend
}

// In the SVG, the plot's top left corner is at 0, 0, and the labels lie around it.
const plot_width = 640
const plot_height = 320
const legend_line_height = 20

// From Okabe and Ito's palette, whose colors stay distinct to color-blind readers.
const colors: List<Text> = ["#d55e00", "#009e73", "#0072b2", "#cc79a7", "#e69f00", "#56b4e9"]

// Each round of the colors has its own dashes.
const dashes: List<Text> = ["none", "10 4", "2 3", "8 3 2 3"]

// A chart as a whole SVG file. It's built as text, since Html would need a grant from every
// program that adds this package. Any series after the 24th are gray.
pub fn svg(lives: [Series]) -> Text {
  longest = max(longest_life(lives), 1)  // The axis needs two ticks, even if nothing was written.
  step = tick_step(longest)
  end = longest.round_up(step)
  var parts = axes(end, step)
  for index, life in lives {
    y = plot_height + 66 + index * legend_line_height
    path = step_path(life.heights(end, plot_width, plot_height))
    parts.push("<path d='{path} M0 {y} h24' fill='none' {stroke(index)} stroke-width='2'/>\n")
    parts.push("<text x='32' y='{y + 4}'>{escaped(life.label)}</text>\n")
  }

  width = plot_width + 110
  height = plot_height + 110 + lives.size * legend_line_height
  """
    <svg xmlns='http://www.w3.org/2000/svg' viewBox='-60 -44 {width} {height}'
      font-family='sans-serif' font-size='13' role='img'>
    <title>{title}</title>
    <rect x='-60' y='-44' width='{width}' height='{height}' fill='white'/>
    <text y='-18' font-size='16'>{title}</text>
    {parts.join("")}</svg>

    """
}

// The attributes that tell one series' line from the others.
fn stroke(index: Size) -> Text {
  dash = dashes.get(index / colors.size) else return "stroke='#888'"
  "stroke='{colors[index % colors.size]}' stroke-dasharray='{dash}'"
}

// Makes a label safe between tags, though not inside an attribute.
fn escaped(label: Str) -> Text {
  var out = ""
  for char in label.chars {
    match char {
      '&' => out.add("&amp;")
      '<' => out.add("&lt;")
      '>' => out.add("&gt;")
      '\t' | '\n' | '\r' => out.push_char(char)
      // XML has no way to write these, even as escapes.
      '\u{0}'..='\u{1f}' | '\u{fffe}' | '\u{ffff}' => out.push_char('\u{fffd}')
      else => out.push_char(char)
    }
  }

  out
}

fn axes(end: Int, step: Int) -> List<Text> {
  var parts = List<Text>()
  for percent in 0..=100 by 25 {
    y = plot_height - plot_height * percent / 100
    parts.push("<path d='M0 {y} H{plot_width}' stroke='#ddd'/>\n")
    parts.push("<text x='-8' y='{y + 4}' text-anchor='end'>{percent}%</text>\n")
  }

  ticks = end / step
  for tick in 0..=ticks {
    x = plot_width * tick / ticks
    label = (tick * step).with_commas()
    parts.push("<path d='M{x} 0 V{plot_height}' stroke='#ddd'/>\n")
    parts.push("<text x='{x}' y='{plot_height + 20}' text-anchor='middle'>{label}</text>\n")
  }

  middle = plot_width / 2
  parts.push("<text x='{middle}' y='{plot_height + 42}' text-anchor='middle'>{x_title}</text>\n")
  parts
}

// A line through one height for each pixel, with a corner only where the height changes.
fn step_path(heights: [Int]) -> Text {
  first = heights.first() else return ""
  var path = "M0 {plot_height - first}"
  for x in 1..heights.size {
    if heights[x] != heights[x - 1] { path.add(" H{x} V{plot_height - heights[x]}") }
  }

  path + " H{heights.size - 1}"
}

// The least of 1, 2, 5, 10, 20 and so on that covers `span` in six steps.
fn tick_step(span: Int) -> Int {
  var power = 1
  loop {
    for factor in [1, 2, 5] {
      if 6 * factor * power >= span { return factor * power }
    }

    power *= 10
  }
}

fn longest_life(lives: [Series]) -> Int {
  var longest = 0
  for life in lives {
    if life.history.last() is some(last) { longest = max(longest, last.writes) }
  }

  longest
}

// Scales a history to a plot whose last column stands for `end` writes, and returns the height in
// each column. Column 0 has the first census, even if the first write changed it. The line then
// stops at the first column that reaches the last census, so it always has a length.
fn Series.heights(self, end: Int, columns: Int, rows: Int) -> List<Int> {
  first = @history.first() else return []
  var heights: List<Int> = [scaled_capacity(first, rows)], current = 0
  for column in 1..=columns {
    writes = i128(end) * column / columns
    while @history.get(current + 1) is some(next) and next.writes <= writes { current += 1 }
    heights.push(scaled_capacity(@history[current], rows))
    if current == @history.size - 1 { break }
  }

  heights
}

fn scaled_capacity(census: Census, rows: Int) -> Int {
  if census.capacity() == 0 { return 0 }
  census.capacity().mul_div(rows, census.physical_pages(), :half_even)
    else panic("capacity is less than the number of pages")
}
