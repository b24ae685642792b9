// Proves that promises which passed one at a time are safe together, however few trees are taken.

part of promises

// The order passed its test after these others.
spec fn can_follow(forecast: Forecast, booked: [Order], order: Order) -> Bool {
  opaque
  any before: List<Season> {
    any after: List<Season> {
      is_outlook_of(forecast, booked, before)
        and is_outlook_of(forecast, booked + [order], after)
        and is_harmless(before, after)
    }
  }
}

proof fn nothing_is_safe(forecast: Forecast) {
  claim is_safe(forecast, [])

  prove every before: List<Season> {
    every after: List<Season> {
      if is_outlook_of(forecast, forecast.farm.orders, before)
          and is_outlook_of(forecast, forecast.farm.orders, after) {
        is_harmless(before, after)
      }
    }
  } by {
    fewer_are_harmless(forecast, [], [], before, before, after)
  }
}

proof fn one_more_is_safe(forecast: Forecast, promised: [Order], order: Order) {
  require is_safe(forecast, promised), can_follow(forecast, forecast.farm.orders + promised, order)
  claim is_safe(forecast, promised + [order])

  standing = forecast.farm.orders
  prove hurts_nobody(forecast, promised)
  prove every so_far: List<Season> {
    every full: List<Season> {
      if is_outlook_of(forecast, standing + promised, so_far)
          and is_outlook_of(forecast, standing + promised + [order], full)
          and is_harmless(so_far, full) {
        is_safe(forecast, promised + [order])
      }
    }
  } by {
    safe_if_harmless(forecast, promised + [order], full)
  }
}

proof fn safe_if_harmless(forecast: Forecast, promised: [Order], full: [Season]) {
  require is_outlook_of(forecast, forecast.farm.orders + promised, full)
  require every before: List<Season> {
    if is_outlook_of(forecast, forecast.farm.orders, before) { is_harmless(before, full) }
  }

  claim is_safe(forecast, promised)

  prove every taken: List<Order> {
    every before: List<Season> {
      every after: List<Season> {
        if are_at_most(taken, promised)
            and is_outlook_of(forecast, forecast.farm.orders, before)
            and is_outlook_of(forecast, forecast.farm.orders + taken, after) {
          is_harmless(before, after)
        }
      }
    }
  } by {
    fewer_are_harmless(forecast, promised, taken, before, full, after)
  }
}

proof fn fewer_are_harmless(
  forecast: Forecast,
  promised: [Order],
  taken: [Order],
  before: [Season],
  full: [Season],
  after: [Season],
) {
  require are_at_most(taken, promised), is_harmless(before, full)
  require is_outlook_of(forecast, forecast.farm.orders, before)
  require is_outlook_of(forecast, forecast.farm.orders + promised, full)
  require is_outlook_of(forecast, forecast.farm.orders + taken, after)
  claim is_harmless(before, after)

  standing = forecast.farm.orders
  prove every ahead, season in before { keeps(season.fills, after[ahead].fills) } by {
    outlook.fewer_never_hurt(forecast, standing + taken, standing + promised, after, full, ahead)
  }
}
