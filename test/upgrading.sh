#!/bin/sh
# Upgrades a user's program that has recorded its saved types, by doing only what README.md says.
. test/helpers.sh

expect_printed() {
  printed=$(stet run -- "$1")
  [ "$printed" = "$2" ] || fail "$1 printed \"$printed\", and not \"$2\""
}

save_and_upgrade() {
  stet run -- save
  stet accept
  stet add "$package" local/reorder
  stet check || accept_as_readme_says "$1"
}

get_earlier_release

enter_new_project "$work/earlier" <<'END'
import io
import json
import local/reorder { Settings, Stock }

fn on_day(n: Int) -> Moment { Moment.epoch() + 24h * n }

fn main() {
  [job] = Env.args() else panic("name a job")
  if job == "save" {
    var stock = Stock(Settings { delivery_time: 48h }, on_day(0))
    stock.report_unmet(3, on_day(0) + 1h)
    io.save("stock.json", json.encode(stock))
    return
  }

  saved = io.read("stock.json")
  var stock = json.decode<Stock>(saved)
  if job == "load" {
    Console.print("out {stock.is_out_of_stock()}, same {json.encode(stock).bytes == saved}")
    return
  }

  stock.withdraw(1, on_day(10))
  was_out = stock.is_out_of_stock()
  stock.withdraw(1, on_day(12))
  learned = "out {was_out} then {stock.is_out_of_stock()}, {stock.demand_per(24h).to_fixed(2)} a day"
  _ = stock.reorder(on_day(1000))
  Console.print("{learned}, target {stock.target()}")
}
END
save_and_upgrade reorder.Stock:same
expect_printed load "out true, same true"
cp "$package/tests/set_back_and_out.json" stock.json
expect_printed carry_on "out true then false, 12.38 a day, target 472"

enter_new_project "$work/earlier" <<'END'
import io
import json { Json }
import local/reorder { Settings, Stock }

data Shelf { name: Text, stock: Stock }
Shelf is Json { is_saved = true }

fn main() {
  [job] = Env.args() else panic("name a job")
  if job == "save" {
    var stock = Stock(Settings { delivery_time: 48h }, Moment.epoch())
    stock.report_unmet(3, Moment.epoch() + 1h)
    io.save("shelf.json", json.encode(Shelf { name: "bolts", stock }))
    return
  }

  saved = io.read("shelf.json")
  shelf = json.decode<Shelf>(saved)
  is_same = json.encode(shelf).bytes == saved
  Console.print("{shelf.name}, out {shelf.stock.is_out_of_stock()}, same {is_same}")
}
END
save_and_upgrade Shelf:same
expect_printed load "bolts, out true, same true"
