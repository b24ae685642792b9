// Writes the outlook for a person to read.

import unicode { Align }
import ./farm { Farm }
import ./lots { Lot }
import ./outlook
import ./rates { Rates, Source }
import ./stock { Stock }

pub fn text(farm: Farm, rates: [Rates], stocks: [Stock]) -> Text {
  [stock_section(farm, stocks), rates_section(farm, rates)].join("\n")
}

fn stock_section(farm: Farm, stocks: [Stock]) -> Text {
  var rows: List<List<Text>> = [
    [
      "Block", "Species", "Planted", "Cut", "Known dead", "Standing", "Saleable", "Height",
      "Based on",
    ],
  ]
  for at, block in farm.blocks.all {
    estimate = stocks[at]
    species = farm.blocks.species[block.species]
    saleable = estimate.lots.filter(lot => outlook.product_of(farm, lot) is not none)
    rows.push([
      block.name,
      species,
      number(block.planted),
      number(estimate.known_cut),
      number(estimate.known_dead),
      number(lots.count(estimate.lots)),
      number(lots.count(saleable)),
      mean_height(estimate.lots),
      basis_label(estimate, species),
    ])
  }

  "ESTIMATED STOCK IN {farm.blocks.season}\n" + columns(rows, names: 2, numbers: 6)
}

fn mean_height(stand: [Lot]) -> Text {
  trees = lots.count(stand)
  if trees == 0 { return "-" }
  stand.sum(lot => lot.height * lot.trees).div(trees, :half_up).text()
}

fn basis_label(estimate: Stock, species: Str) -> Text {
  match estimate.basis {
    :measured(trees) => "{trees.with_noun("tree")} in {estimate.surveyed}"
    :species_grades => "unmeasured, grades from {species}"
    :farm_grades => "unmeasured, grades from the whole farm"
  }
}

fn rates_section(farm: Farm, rates: [Rates]) -> Text {
  var rows: List<List<Text>> = [["Block", "Growth", "Source", "Loss", "Source"]]
  for at, block in farm.blocks.all {
    species = farm.blocks.species[block.species]
    rows.push([
      block.name,
      rates[at].growth.text(),
      source_label(rates[at].growth_source, species),
      "{rates[at].loss}%",
      source_label(rates[at].loss_source, species),
    ])
  }

  "YEARLY GROWTH AND LOSSES\n" + unicode.format_table(rows, [:left, :right, :left, :right])
}

fn source_label(source: Source, species: Str) -> Text {
  claim result.starts_with("borrowed") == (source is :species(_) | :farm(_))
  claim result.starts_with("own") == (source is :own(_))

  match source {
    :own(trees) => "own, {trees.with_noun("tree")}"
    :species(trees) => "borrowed from {species}, {trees.with_noun("tree")}"
    :farm(trees) => "borrowed from the whole farm, {trees.with_noun("tree")}"
    :assumed => "assumed"
  }
}

// A dash for zero lets the shortages stand out.
fn number(trees: Int) -> Text {
  if trees == 0 { "-" } else { trees.with_commas() }
}

// Lines up a table that begins with some columns of names, and then some of numbers.
fn columns(rows: [List<Text>], names: Size, numbers: Size) -> Text {
  unicode.format_table(rows, List.filled(names, Align.left) + List.filled(numbers, Align.right))
}
