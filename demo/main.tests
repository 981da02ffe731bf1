test "each format shows all three designs, and repeats exactly" {
  options = Options {
    pages: 8,
    page_size: 64,
    endurance: 40,
    deviation: 10,
    format: each(Format.all),
  }

  output = compare_designs(options)
  for label in ["first stuck cell", "patch, then discard", "patch, then pair"] {
    expect output.contains(label)
  }

  expect output == compare_designs(options)
}
