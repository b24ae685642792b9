import ./fixtures { Rows, walk }
import ./rates { Source }

// Returns the supplies of 2027 and 2028. Every block grows by 0.25 a year and loses nothing.
fn two_seasons(rows: Rows, growth_sources: [Source], loss_source: Source) -> List<List<Supply>> {
  farm = rows.farm()
  rates =
    growth_sources.map(growth_source => Rates { growth: 0.25, growth_source, loss: 0, loss_source })
  stocks = stock.estimate(farm, rates)
  standing = stocks.flat_map(estimate => estimate.lots)
  seasons = outlook.Forecast(farm, rates, standing, 2).project(farm.orders)
  seasons.map(season => of_season(farm, rates, stocks, season))
}

// Returns the trees on borrowed and on assumed growth in each season, of one block's 1,000.
fn labeled_trees(measured_in: Int, growth_source: Source, loss_source: Source) -> List<(Int, Int)> {
  two_seasons(Rows { samples: walk("A", measured_in, "6") }, [growth_source], loss_source)
    .map(supplies => (supplies[0].labels.on_borrowed_growth, supplies[0].labels.on_assumed_growth))
}

test "the label follows the growth rate's source, whatever the loss rate's" {
  loss_source = each(Source.own(9), Source.species(9), Source.farm(9), Source.assumed)
  expect labeled_trees(2027, :own(9), loss_source) == [(0, 0), (0, 0)]
  expect labeled_trees(2027, :species(9), loss_source) == [(0, 0), (1000, 0)]
  expect labeled_trees(2027, :farm(9), loss_source) == [(0, 0), (1000, 0)]
  expect labeled_trees(2027, :assumed, loss_source) == [(0, 0), (0, 1000)]
}

test "a block that was last measured in an earlier year is labeled from the first season" {
  expect labeled_trees(2026, :own(9), :own(9)) == [(0, 0), (0, 0)]
  expect labeled_trees(2026, :species(9), :own(9)) == [(1000, 0), (1000, 0)]
  expect labeled_trees(2026, :farm(9), :own(9)) == [(1000, 0), (1000, 0)]
  expect labeled_trees(2026, :assumed, :own(9)) == [(0, 1000), (0, 1000)]
}

test "a product's line adds up its blocks and its orders, and leaves out culls" {
  rows = Rows {
    plantings: "A,Fir,2020,1000,\nB,Fir,2020,400,\nC,Fir,2020,20,\nD,Pine,2020,6,",
    samples: walk("A", 2026, "7 6")
      + walk("B", 2026, "6 6:gap 6:rot 3")
      + walk("C", 2026, "6:fork")
      + walk("D", 2026, "6 6.5"),
    orders: "Ann,Pine,7-8,No. 2,4,,\nBo,Pine,7-8,No. 2,5,,\nCy,Fir,6-7,Premium,650,,",
  }

  expect two_seasons(rows, [:own(9), :species(9), :farm(9), :assumed], :own(9))[0] == [
    Supply {
      product: Product { species: 0, size: 0 },
      by_grade: [600, 100, 20],
      labels: Labels { on_borrowed_growth: 220 },
      ordered: 650,
      short: 50,
    },
    Supply { product: Product { species: 0, size: 1 }, by_grade: [500, 0, 0] },
    Supply {
      product: Product { species: 1, size: 0 },
      by_grade: [6, 0, 0],
      labels: Labels { on_assumed_growth: 6 },
    },
    Supply { product: Product { species: 1, size: 1 }, by_grade: [0, 0, 0], ordered: 9, short: 9 },
  ]
}
