fn life(label: Str) -> Series {
  history: List<Census> = [
    Census { writes: 0, single_pages: 10, pairs: 0, unpaired_pages: 0 },
    Census { writes: 500, single_pages: 1, pairs: 4, unpaired_pages: 1 },
    Census { writes: 1000, single_pages: 0, pairs: 1, unpaired_pages: 8 },
  ]

  Series { label, history }
}

test "the table has a row for each census" {
  expect csv_table([life("a, b")]).lines() == [
    "label,writes,capacity,single_pages,pairs,unpaired_pages",
    `"a, b",0,9,10,0,0`,
    `"a, b",500,4,1,4,1`,
    `"a, b",1000,0,0,1,8`,
  ]
}

test "the text chart steps down where capacity was lost" {
  lines = text([life("paired")]).lines()
  expect lines[1] == "100% |"
  expect lines[2] == " 90% |{".".repeat(30)}"
  expect lines[7] == " 40% |{" ".repeat(30)}{".".repeat(30)}"
  expect lines[11] == "  0% |{" ".repeat(60)}."
  expect lines[13].ends_with(" 1,000 acknowledged writes")
  expect lines[14] == "      . paired"
}

test "the SVG steps down where capacity was lost, and escapes its labels" {
  file = svg([life("<pairs> & patches")])
  expect file.contains("M0 32 H320 V192 H640 V320")
  expect file.contains(">&lt;pairs&gt; &amp; patches</text>")
  expect file.contains(">200</text>") and file.contains(">1,000</text>")
}

test "a line stops where its history does" {
  expect life("short").heights(4000, 8, 10) == [9, 4, 0]
}

expect [1, 6, 7, 13, 31, 61].map(tick_step) == [1, 1, 2, 5, 10, 20]

test "any series can be drawn, even an empty or unsorted one" (lives: List<Series>) {
  expect svg(lives).ends_with("</svg>\n")
  expect text(lives).starts_with(title)
}
