// Reading and changing the settings of a stock that's in use.
import reorder { CurrentSettings, Settings, Stock }
import ./helpers { day, on_day, reload_or_not, usual }

const defaults = CurrentSettings {
  pack_sizes: [1],
  review_interval: 0s,
  long_surplus: none,
  min_target: 1,
  max_target: 1_000_000_000_000_000_000,
}

const forever = Duration.from_seconds(Int.max_value())

test "settings that weren't given read as their defaults" {
  expect Stock(usual, on_day(0)).settings() == defaults
}

test "settings read as they were given" {
  time = each(0s, 1us, day * 7, day * 366 * 70 + 1us, day * 365_000, forever)
  long_surplus = each(time, -time)
  settings = Settings {
    ..usual,
    pack_sizes: [10, 4],
    review_interval: time,
    long_surplus,
    min_target: 5,
    max_target: 50,
  }

  var stock = Stock(settings, on_day(0))
  reload_or_not(edit stock)
  expect stock.settings() == CurrentSettings {
    pack_sizes: [10, 4],
    review_interval: time,
    long_surplus,
    min_target: 5,
    max_target: 50,
  }
}

test "a time reads back exactly up to 70 years, and to within a millisecond beyond" (
  time: Duration,
) {
  settings = Settings { ..usual, review_interval: time.abs(), long_surplus: time }
  found = Stock(settings, on_day(0)).settings()
  allowed = if time.abs() <= day * 366 * 70 { 0s } else { 999us }
  expect (found.review_interval - time.abs()).abs() <= allowed
  expect found.long_surplus is some(long) and (long - time).abs() <= allowed
}
