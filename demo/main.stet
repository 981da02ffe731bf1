// A program that uses the package. It wears out the same memory under three designs.

import cli
import parallel
import ../chart { Series }
import ../pagepair { Config, Device, Endurance, PageCount, PageSize, Wear }

// Charts a memory's capacity over its life, with no repair, with patches, and with pairing too.
data Options {
  pages: PageCount = 256,       // physical pages
  page_size: PageSize = 4096,   // bytes in a page
  spares: Size = 6,             // spare cells for each page
  endurance: Endurance = 1000,  // how many flips a cell lasts, on average
  deviation: Endurance = 250,   // the standard deviation of that number
  seed: Int = 0,                // chooses the endurances and the data
  format: Format = :text,       // what to print
}

type Format = text | svg | csv

Options is cli.Cli { format as "--format" }

fn live(label: Str, config: Config, wear: Wear) -> Series {
  var device = Device.new(config, wear)
  device.wear_out(wear.seed)
  Series { label, history: device.history() }
}

fn compare_designs(options: Options) -> Text {
  wear = Wear { mean: options.endurance, deviation: options.deviation, seed: options.seed }
  config = Config {
    physical_pages: options.pages,
    page_size: options.page_size,
    spare_cells: options.spares,
  }

  designs = [
    (
      "discard a page at its first stuck cell",
      Config { ..config, spare_cells: 0, pairs_pages: false },
    ),
    ("patch, then discard", Config { ..config, pairs_pages: false }),
    ("patch, then pair", config),
  ]

  lives = parallel.map(designs, ((label, design)) => live(label, design, wear))
  match options.format {
    :text => chart.text(lives)
    :svg => chart.svg(lives)
    :csv => chart.csv_table(lives)
  }
}

fn main() -> u8 {
  options = cli.read<Options>("demo") catch error { return cli.report(error) }
  Console.print(compare_designs(options).trim_end())
  0
}
