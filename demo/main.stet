// A program that uses the package. It wears out the same memory under several designs.

import cli
import parallel
import unicode
import ../chart { Series }
import ../pagepair { Config, Costs, Device, Endurance, PageCount, PageSize, Wear, Workload }

// Charts a memory's capacity over its life, with no repair, with patches, and with pairing too.
// Any of the last four options runs a hot and cold workload, and adds its costs to the text chart.
data Options {
  pages: PageCount = 256,           // physical pages
  page_size: PageSize = 4096,       // bytes in a page
  spares: Size = 6,                 // spare cells for each page
  endurance: Endurance = 1000,      // how many flips a cell lasts, on average
  deviation: Endurance = 250,       // the standard deviation of that number
  seed: Int = 0,                    // chooses the endurances and the data
  format: Format = :text,           // what to print
  workload_pages: Int? = none,      // logical pages that the workload uses (all by default)
  hot_pages: Int? = none,           // how many of those are hot (0 by default)
  hot_percent: Int? = none,         // the share of writes that go to hot pages (100 by default)
  leveling_interval: Size? = none,  // above 0, adds a design that levels every N writes
}

type Format = text | svg | csv

Options is cli.Cli { format as "--format" }

// The workload to run, if any of its options was given.
fn Options.workload(self) -> Workload? {
  if @workload_pages is none
      and @hot_pages is none
      and @hot_percent is none
      and @leveling_interval is none {
    return none
  }

  logical_pages = @pages - 1
  workload = Workload {
    pages: @workload_pages else logical_pages,
    hot_pages: @hot_pages else 0,
    hot_percent: @hot_percent else 100,
    seed: @seed,
  }

  workload.check(logical_pages)  // A large device takes a while to make, so don't wait for one.
  workload
}

// Only a workload reports its first refusal.
type Life { series: Series, costs: Costs, first_refusal: Size? }

fn live(label: Str, config: Config, wear: Wear, workload: Workload?) -> Life {
  var device = Device.new(config, wear), first_refusal: Size? = none
  if workload is some(load) {
    first_refusal = device.wear_out_under(load)
  } else {
    device.wear_out(wear.seed)
  }

  Life { series: Series { label, history: device.history() }, costs: device.costs(), first_refusal }
}

// The table under the text chart, which is empty unless the lives were under a workload.
fn cost_table(lives: [Life]) -> Text {
  var rows: List<List<Text>> = [
    ["design", "first refusal", "moves", "abandoned", "physical writes"],
  ]
  for life in lives {
    first_refusal = life.first_refusal else return ""
    Costs { completed_moves, abandoned_moves, physical_writes } = life.costs
    counts = [first_refusal, completed_moves, abandoned_moves, physical_writes]
    rows.push([life.series.label] + counts.map(count => count.with_commas()))
  }

  "\n" + unicode.format_table(rows, [:left, :right, :right, :right, :right])
}

fn compare_designs(options: Options) -> Text {
  workload = options.workload()
  wear = Wear { mean: options.endurance, deviation: options.deviation, seed: options.seed }
  config = Config {
    physical_pages: options.pages,
    page_size: options.page_size,
    spare_cells: options.spares,
  }

  var designs: List<(Text, Config)> = [
    (
      "discard a page at its first stuck cell",
      Config { ..config, spare_cells: 0, pairs_pages: false },
    ),
    ("patch, then discard", Config { ..config, pairs_pages: false }),
    ("patch, then pair", config),
  ]

  if options.leveling_interval is some(leveling_interval) and leveling_interval > 0 {
    designs.push(("patch, pair and level", Config { ..config, leveling_interval }))
  }

  lives = parallel.map(designs, ((label, design)) => live(label, design, wear, workload))
  series = lives.map(life => life.series)
  match options.format {
    :text => chart.text(series) + cost_table(lives)
    :svg => chart.svg(series)
    :csv => chart.csv_table(series)
  }
}

fn main() -> u8 {
  options = cli.read<Options>("demo") catch error { return cli.report(error) }
  output = compare_designs(options) catch error {
    return cli.report(cli.invalid("demo", "{error}"))
  }

  Console.print(output.trim_end())
  0
}
