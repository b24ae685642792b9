// Writes the outlook for a person to read.

import unicode { Align }
import ./farm { Farm }
import ./labels { Labels }
import ./orders { Order }
import ./outlook { Season }
import ./promises { Limit, Margin, Promise }
import ./rates { Rates, Source }
import ./rounding { Step }
import ./samples { Tree }
import ./stock { Stock }
import ./supply { Supply }

pub fn text(farm: Farm, rates: [Rates], stocks: [Stock], seasons: [Season], step: Step) -> Text {
  proved require rounding.can_round(farm, stocks)

  var sections: List<Text> = [summary(farm, seasons)]
  for season in seasons {
    supplies = supply.of_season(farm, rates, stocks, season)
    sections.push(season_heading(season) + supply_table(farm, supplies))
    if season.short() > 0 { sections.push(short_orders(farm, season)) }
  }

  sections.push(stock_section(farm, stocks, step))
  sections.push(rates_section(farm, rates))
  sections.join("\n")
}

fn summary(farm: Farm, seasons: [Season]) -> Text {
  short_years =
    seasons.filter_map(season => if season.short() > 0 { "{season.year}" } else { none })
  var lines = "Seasons that run short: "
  lines += if short_years.is_empty() { "none" } else { short_years.join(", ") }
  lines += "\nUnsold trees grow on, and later seasons count on them.\n"

  first = farm.blocks.season
  if farm.blocks.all.any(block => block.was_cut_in(first)) {
    lines += "Trees already cut in {first} are left out, but that season's orders count in full.\n"
  }

  skipped = farm.skipped_years().map(year => "{year}").join(", ")
  if not skipped.is_empty() {
    lines += "No cut is recorded for the orders of {skipped}, so those trees still count as standing.\n"
  }

  lines
}

fn season_heading(season: Season) -> Text {
  if season.fills.is_empty() { return "SEASON {season.year}: no orders\n" }
  if season.short() == 0 { return "SEASON {season.year}: every order is covered\n" }
  "SEASON {season.year}: {season.short().with_noun("tree")} short\n"
}

fn supply_table(farm: Farm, supplies: [Supply]) -> Text {
  if supplies.is_empty() { return "No trees are saleable.\n" }

  var header: List<Text> = ["Species", "Size"]
  header += farm.grades.names
  header += ["Saleable", "Ordered", "Short", "Unsold"]
  var rows: List<List<Text>> = [header]
  for line in supplies { rows.push(supply_row(farm, line)) }
  columns(rows, names: 2, numbers: header.size - 2)
}

fn supply_row(farm: Farm, line: Supply) -> List<Text> {
  claim if line.labels.on_borrowed_growth > 0 {
    has_label(result, line.labels.on_borrowed_growth, " on borrowed growth")
  }

  claim if line.labels.on_assumed_growth > 0 {
    has_label(result, line.labels.on_assumed_growth, " on assumed growth")
  }

  var row: List<Text> = [
    farm.blocks.species[line.product.species],
    farm.sizes.bands[line.product.size].size,
  ]
  counts = line.by_grade + [line.saleable(), line.ordered, line.short, line.unsold()]
  row += counts.map(number)
  add_labels(edit row, line.labels)
  row
}

fn add_labels(edit row: List<Text>, trees: Labels) {
  if trees.on_borrowed_growth > 0 {
    row.push("{number(trees.on_borrowed_growth)} on borrowed growth")
  }

  if trees.on_assumed_growth > 0 {
    row.push("{number(trees.on_assumed_growth)} on assumed growth")
  }
}

spec fn has_label(row: [Text], trees: Int, words: [u8]) -> Bool {
  any cell in row { cell.bytes == decimal_with_commas(trees) + words }
}

fn short_orders(farm: Farm, season: Season) -> Text {
  var rows: List<List<Text>> = [["Short order", "Species", "Size", "Grade", "Ordered", "Short"]]
  for fill in season.fills {
    if fill.short() == 0 { continue }
    rows.push(order_cells(farm, fill.order) + [number(fill.order.trees), number(fill.short())])
  }

  columns(rows, names: 4, numbers: 2)
}

fn order_cells(farm: Farm, order: Order) -> List<Text> {
  [
    order.buyer,
    farm.blocks.species[order.species],
    farm.sizes.bands[order.size].size,
    farm.grades.names[order.grade],
  ]
}

fn stock_section(farm: Farm, stocks: [Stock], step: Step) -> Text {
  proved require rounding.can_round(farm, stocks)

  var rows: List<List<Text>> = [
    [
      "Block", "Species", "Planted", "Cut", "Known dead", "Standing", "Saleable", "Height",
      "Based on",
    ],
  ]
  for at, block in farm.blocks.all {
    estimate = stocks[at]
    species = farm.blocks.species[block.species]
    shown = rounding.of_block(farm, estimate, step)
    rows.push([
      block.name,
      species,
      number(block.planted),
      number(estimate.known_cut),
      number(estimate.known_dead),
      number(shown.standing),
      number(shown.saleable),
      estimate.mean_height().map(height => height.to_fixed(2)) else "-",
      basis_label(estimate, farm.samples[at], species),
    ])
  }

  var heading = "ESTIMATED STOCK IN {farm.blocks.season}"
  if step > 1 { heading += ", rounded to {step.with_commas()} trees" }
  heading + "\n" + columns(rows, names: 2, numbers: 6)
}

fn basis_label(estimate: Stock, sampled: [Tree], species: Str) -> Text {
  if samples.are_all_gone(sampled) { return "no sampled tree is left" }
  match estimate.basis {
    :measured(trees) => "{trees.with_noun("tree")} in {estimate.surveyed}"
    :species_grades => "unmeasured, grades from {species}"
    :farm_grades => "unmeasured, grades from the whole farm"
  }
}

fn rates_section(farm: Farm, rates: [Rates]) -> Text {
  var rows: List<List<Text>> = [["Block", "Growth", "Source", "Loss", "Source"]]
  for at, block in farm.blocks.all {
    species = farm.blocks.species[block.species]
    rows.push([
      block.name,
      rates[at].growth.text(),
      source_label(rates[at].growth_source, species),
      "{rates[at].loss}%",
      source_label(rates[at].loss_source, species),
    ])
  }

  "YEARLY GROWTH AND LOSSES\n" + unicode.format_table(rows, [:left, :right, :left, :right])
}

fn source_label(source: Source, species: Str) -> Text {
  claim result.starts_with("borrowed") == (source is :species(_) | :farm(_))
  claim result.starts_with("own") == (source is :own(_))

  match source {
    :own(trees) => "own, {trees.with_noun("tree")}"
    :species(trees) => "borrowed from {species}, {trees.with_noun("tree")}"
    :farm(trees) => "borrowed from the whole farm, {trees.with_noun("tree")}"
    :assumed => "assumed"
  }
}

// The section that follows the report if buyers have made requests. `labeled` has each promise's
// labels, and `last` is the outlook's last season.
pub fn answer(farm: Farm, made: [Promise], labeled: [Labels], margin: Margin, last: Int) -> Text {
  promised = made.sum(promise => promise.order.trees)
  asked = made.sum(promise => promise.asked)
  var lines = "REQUESTS: {promised.with_commas()} promised of {asked.with_commas()} asked"
  lines += if margin > 0 { ", with a margin of {margin}%\n" } else { "\n" }

  if farm.orders.any(order => order.trees > 0 and order.is_due_after(last)) {
    lines += "Orders after {last} aren't protected.\n"
  }

  var rows: List<List<Text>> = [
    ["Buyer", "Species", "Size", "Grade", "Season", "Asked", "Promised", "Limited by"],
  ]
  for at, promise in made {
    var row = order_cells(farm, promise.order)
    row += ["{promise.season}", number(promise.asked), number(promise.order.trees)]
    row.push(limit_label(promise.limit))
    add_labels(edit row, labeled[at])
    rows.push(row)
  }

  lines + columns(rows, names: 4, numbers: 3)
}

fn limit_label(limit: Limit?) -> Text {
  match (limit else return "-") {
    :below_least(spare) => "only {spare.with_commas()} to spare"
    :too_few_trees => "too few trees"
    :hurts(buyer, season) => "{buyer} in {season}"
    :margin => "margin"
  }
}

// A dash for zero lets the shortages stand out.
fn number(trees: Int) -> Text {
  if trees == 0 { "-" } else { trees.with_commas() }
}

// Lines up a table that begins with some columns of names, and then some of numbers.
fn columns(rows: [List<Text>], names: Size, numbers: Size) -> Text {
  unicode.format_table(rows, List.filled(names, Align.left) + List.filled(numbers, Align.right))
}
