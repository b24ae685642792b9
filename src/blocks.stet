// The planting and harvest records.

import csv
import ./sheet { BadRow, Name }
import ./units { Count, Height, Year }

// One planting, of one species in one year.
pub data Block {
  name: Text,
  species: Size,  // A position in `Blocks.species`.
  year: Year,
  planted: Count,
  planted_height: Height,
  harvests: List<Harvest> = [],  // At most one for each year, which totals that year's lines.
  last_harvest_line: Int? = none,
}

pub fn Block.was_cut_in(self, year: Year) -> Bool {
  @harvests.any(harvest => harvest.year == year and harvest.cut > 0)
}

// Trees that were cut or written off, after that year's samples were taken.
pub data Harvest { year: Year, cut: Count, dead: Count }

pub type Blocks {
  pub readonly all: List<Block> = [],
  pub readonly species: List<Text> = [],
  pub readonly season: Year,  // The outlook's first season. No record is later.
  by_name: Map<Text, Size> = Map(),
  by_species: Map<Text, Size> = Map(),
}

data PlantingRow { block: Name, species: Name, year: Year, trees: Count, height: Height? }
PlantingRow is csv.Csv

data HarvestRow { block: Name, year: Year, cut: Count?, dead: Count? }
HarvestRow is csv.Csv

pub fn read(plantings: Str, harvests: Str, season: Year) -> Blocks {
  var blocks = Blocks { season }
  sheet.each_row<PlantingRow>("plantings.csv", plantings, (row, _) => blocks.plant(row))
  sheet.each_row<HarvestRow>("harvests.csv", harvests, (row, line) => blocks.harvest(row, line))
  blocks
}

fn Blocks.plant(edit self, row: PlantingRow) {
  @check_not_future(row.year)
  if @by_name.has(sheet.key(row.block)) {
    fail BadRow { reason: "\"{row.block}\" is listed twice; give a replanting its own name" }
  }

  species = @by_species.get_or_insert(sheet.key(row.species), @species.size)
  if species == @species.size { @species.push(row.species) }

  @by_name[sheet.key(row.block)] = @all.size
  @all.push(Block {
    name: row.block,
    species,
    year: row.year,
    planted: row.trees,
    planted_height: row.height else 0,
  })
}

fn Blocks.harvest(edit self, row: HarvestRow, line: Int) {
  at = @for_record(row.block, row.year)
  edit block = @all[at]
  cut = row.cut else 0
  dead = row.dead else 0
  gone = block.harvests.sum(harvest => harvest.cut + harvest.dead) + cut + dead
  if gone > block.planted {
    fail BadRow { reason: "that makes {gone} trees cut or dead, of {block.planted} planted" }
  }

  block.last_harvest_line = line
  if edit block.harvests.first_where(harvest => harvest.year == row.year) is some(total) {
    total.cut += cut
    total.dead += dead
  } else {
    block.harvests.push(Harvest { year: row.year, cut, dead })
  }
}

// Returns the position of the block that a record names, if it can have a record in that year.
pub fn Blocks.for_record(self, name: Str, year: Year) -> Size {
  at = @by_name.get(sheet.key(name))
    else fail BadRow { reason: "the block \"{name}\" isn't in plantings.csv" }
  planted_in = @all[at].year
  if year < planted_in {
    fail BadRow { reason: "\"{name}\" wasn't planted until {planted_in}" }
  }

  @check_not_future(year)
  at
}

fn Blocks.check_not_future(self, year: Year) {
  if year > @season {
    fail BadRow { reason: "{year} is after the outlook's first season, {@season}" }
  }
}

pub fn Blocks.find_species(self, name: Str) -> Size? { @by_species.get(sheet.key(name)) }
