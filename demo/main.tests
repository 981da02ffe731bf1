test "each format shows all three designs, and repeats exactly" {
  options = Options {
    pages: 8,
    page_size: 64,
    endurance: 40,
    deviation: 10,
    format: each(Format.all),
  }

  output = compare_designs(options)
  for label in ["first stuck cell", "patch, then discard", "patch, then pair"] {
    expect output.contains(label)
  }

  expect output == compare_designs(options)
}

test "each design is what its label says, and gets every option" {
  options = Options {
    pages: 8,
    page_size: 64,
    spares: 3,
    endurance: 40,
    deviation: 10,
    seed: 5,
    format: :csv,
  }

  designs = [
    ("discard a page at its first stuck cell", 0, false),
    ("patch, then discard", 3, false),
    ("patch, then pair", 3, true),
  ]

  lives = designs.map(((label, spare_cells, pairs_pages)) => {
    config = Config { physical_pages: 8, page_size: 64, spare_cells, pairs_pages }
    var device = Device.new(config, Wear { mean: 40, deviation: 10, seed: 5 })
    device.wear_out(5)
    Series { label, history: device.history() }
  })

  expect compare_designs(options) == chart.csv_table(lives)
}
