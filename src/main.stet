// The command line. This is the only module that reads files or prints.

import cli
import io
import system
import time
import ./farm { Farm, Files }
import ./misleading
import ./outlook { Forecast }
import ./promises { Margin }
import ./rates { Loss, MinTrees, Policy, TooFewTrees }
import ./report
import ./requests { Request }
import ./rounding { Step }
import ./sheet { Mistake }
import ./stock
import ./units { Height, Year }
import ./surveys { NothingMeasured }

// Projects a Christmas tree farm's saleable trees against its standing orders. FOLDER holds
// plantings.csv, harvests.csv, samples.csv, grades.csv, sizes.csv and orders.csv.
data Options {
  folder: cli.File,
  from: Year?,               // the first season (default: this year)
  seasons: Seasons = 5,      // how many seasons to project
  min_trees: MinTrees = 10,  // the fewest trees measured again to learn a rate from
  assume_growth: Height?,    // yearly growth, if the whole farm has too few such trees
  assume_loss: Loss?,        // yearly loss, if the whole farm has too few such trees
  round: Step = 1,           // show the stock table's Standing and Saleable in multiples of N
  requests: cli.File?,       // what buyers are asking for, to answer after the report
  margin: Margin?,           // how much larger all orders and promises could be (default: 0)
} where margin is none or requests is not none, "--margin needs --requests"

type Seasons = Int where 1 <= it <= 100

Options is cli.Cli {
  folder as "FOLDER",
  from as "--from YEAR",
  assume_growth as "--assume-growth HEIGHT",
  assume_loss as "--assume-loss PERCENT",
  requests as "--requests FILE",
  margin as "--margin PERCENT"
}

fn main() -> u8 {
  options = cli.read<Options>("treecrop") catch e { return cli.report(e) }
  text = run(options) catch e {
    return match e {
      io.Error(error) => stop(2, "{error.unquoted()}")
      Mistake(mistake) => stop(1, "{mistake}")
      TooFewTrees(few) => stop(1, too_few_message(few))
      NothingMeasured(_) => stop(1, "samples.csv has no living tree to estimate from")
    }
  }

  io.with_stdout(add => add(text)) catch e { return stop(3, "the output is incomplete: {e}") }
  0
}

fn run(options: Options) -> Text {
  first_season = options.from else time.date(Clock.now()).year
  records = Farm.read(read_files(options.folder.path()), first_season)
  misleading.refuse(records)
  asked = options.requests.map(file => read_requests(file, records, options.seasons))
  learned = rates.learn(records, Policy {
    min_trees: options.min_trees,
    assumed_growth: options.assume_growth,
    assumed_loss: options.assume_loss,
  })

  stocks = stock.estimate(records, learned)
  standing = stocks.flat_map(estimate => estimate.lots)
  forecast = Forecast(records, learned, standing, options.seasons)
  usual = report.text(records, learned, stocks, forecast.project(records.orders), options.round)
  requests = asked else return usual
  margin = options.margin else 0
  made = promises.answer(forecast, requests, margin)
  labeled = promises.labels_of(forecast, stocks, made)
  last_season = first_season + options.seasons - 1
  usual + "\n" + report.answer(records, made, labeled, margin, last_season)
}

fn read_files(folder: Path) -> Files {
  Files {
    plantings: read_file(folder, "plantings.csv"),
    harvests: read_file(folder, "harvests.csv"),
    samples: read_file(folder, "samples.csv"),
    grades: read_file(folder, "grades.csv"),
    sizes: read_file(folder, "sizes.csv"),
    orders: read_file(folder, "orders.csv"),
  }
}

fn read_file(folder: Path, name: Str) -> Text { sheet.text_of(name, io.read("{folder}/{name}")) }

fn read_requests(file: cli.File, records: Farm, seasons: Seasons) -> List<Request> {
  text = sheet.text_of(file.text(), io.read(file.path()))
  requests.read(file.text(), text, records, seasons)
}

fn too_few_message(few: TooFewTrees) -> Text {
  "too few trees were measured again to learn the yearly {few.kind.name} "
    + "({few.found}, and --min-trees is {few.needed}); give one with --assume-{few.kind.name}"
}

fn stop(code: u8, message: Str) -> u8 {
  io.report(code, "treecrop: {system.unquoted_line(message)}")
}
