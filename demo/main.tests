test "each format shows all three designs, and repeats exactly" {
  options = Options {
    pages: 8,
    page_size: 64,
    endurance: 40,
    deviation: 10,
    format: each(Format.all),
  }

  output = compare_designs(options)
  for label in ["first stuck cell", "patch, then discard", "patch, then pair"] {
    expect output.contains(label)
  }

  expect output == compare_designs(options)
}

test "each design is what its label says, and gets every option" {
  options = Options {
    pages: 8,
    page_size: 64,
    spares: 3,
    endurance: 40,
    deviation: 10,
    seed: 5,
    format: :csv,
  }

  designs = [
    ("discard a page at its first stuck cell", 0, false),
    ("patch, then discard", 3, false),
    ("patch, then pair", 3, true),
  ]

  lives = designs.map(((label, spare_cells, pairs_pages)) => {
    config = Config { physical_pages: 8, page_size: 64, spare_cells, pairs_pages }
    var device = Device.new(config, Wear { mean: 40, deviation: 10, seed: 5 })
    device.wear_out(5)
    Series { label, history: device.history() }
  })

  expect compare_designs(options) == chart.csv_table(lives)
}

fn small_options(more: [Str]) -> Options {
  words: List<Str> =
    "--pages 8 --page-size 64 --endurance 40 --deviation 10 --seed 5".words().list()
  cli.parse<Options>("demo", words + more)
}

test "without a workload's options there's no table" {
  expect compare_designs(small_options([])).ends_with("# patch, then pair\n")
}

test "any one of the workload's options runs it, even at its default" {
  (option, default) = each(
    ("--workload-pages", "7"),
    ("--hot-pages", "0"),
    ("--hot-percent", "100"),
    ("--leveling-interval", "0"),
  )

  options = small_options([option, default])
  expect options.workload() == Workload { pages: 7, hot_pages: 0, hot_percent: 100, seed: 5 }
  output = compare_designs(options)
  expect output.contains("first refusal") and not output.contains("level")
}

test "every design runs the workload, only the fourth levels, and the table gives their costs" {
  options = small_options(
    "--workload-pages 6 --hot-pages 2 --hot-percent 95 --leveling-interval 2".words().list()
  )

  designs = [
    ("discard a page at its first stuck cell", 0, false, 0),
    ("patch, then discard", 6, false, 0),
    ("patch, then pair", 6, true, 0),
    ("patch, pair and level", 6, true, 2),
  ]

  var lives = List<Series>()
  var rows: List<Text> = ["design first refusal moves abandoned physical writes"]
  for (label, spare_cells, pairs_pages, leveling_interval) in designs {
    config = Config {
      physical_pages: 8,
      page_size: 64,
      spare_cells,
      pairs_pages,
      leveling_interval,
    }

    var device = Device.new(config, Wear { mean: 40, deviation: 10, seed: 5 })
    refusal = device.wear_out_under(Workload { pages: 6, hot_pages: 2, hot_percent: 95, seed: 5 })
    costs = device.costs()
    lives.push(Series { label, history: device.history() })
    rows.push(
      "{label} {refusal} {costs.completed_moves} {costs.abandoned_moves} {costs.physical_writes}"
    )
  }

  expect compare_designs(Options { ..options, format: :csv }) == chart.csv_table(lives)
  expect compare_designs(Options { ..options, format: :svg }) == chart.svg(lives)

  output = compare_designs(options)
  table = output.strip_prefix(chart.text(lives) + "\n") else panic("the chart comes first")
  expect table.lines().map(line => line.words().list().join(" ")) == rows
}

test "a workload that's out of range is refused" {
  expect compare_designs(small_options(["--workload-pages", each("0", "8")])) fails :bad_pages
  expect compare_designs(small_options(["--hot-pages", "8"])) fails :bad_hot_pages
  expect compare_designs(small_options(["--hot-percent", "101"])) fails :bad_hot_percent
}
