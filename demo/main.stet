// A workshop keeps bolts, which come in boxes of 25 and 100 and take a week to arrive. Demand
// triples for a while, and later the supplier gets slower. It prints a line for every four weeks.
import reorder { Order, Rate, Settings, Stock }

const day = 24h

data Shipment { order: Order, arrives: Moment }

fn bolts_wanted(week: Int) -> Int {
  if 12 < week <= 24 { 30 } else { 10 }
}

fn delivery_days(week: Int) -> Int {
  if week <= 72 { 7 } else { 14 }
}

// Runs one day, and returns the number of bolts that couldn't be supplied.
fn run_day(edit bolts: Stock, edit shipments: List<Shipment>, week: Int, now: Moment) -> Int {
  for shipment in shipments {
    if shipment.arrives <= now { bolts.receive(shipment.order.id, shipment.order.units, now) }
  }

  shipments.retain(shipment => shipment.arrives > now)

  wanted = bolts_wanted(week)
  supplied = min(wanted, bolts.free())
  bolts.withdraw(supplied, now)
  bolts.report_unmet(wanted - supplied, now)

  if bolts.reorder(now) is some(order) {
    shipments.push(Shipment { order, arrives: now + day * delivery_days(week) })
  }

  wanted - supplied
}

fn print_row(cells: [Text]) {
  Console.print(cells.map(cell => cell.pad_start(10)).join(""))
}

fn main() {
  settings = Settings {
    delivery_time: day * 7,
    demand: Rate { units: 10, per: day },
    pack_sizes: [25, 100],
    review_interval: day,
  }

  var now = Moment.epoch(), shipments = List<Shipment>(), unmet = 0
  var bolts = Stock(settings, now, on_hand: 120)
  print_row(["week", "per day", "delivery", "target", "on hand", "on order", "unmet"])
  for week in 1..=96 {
    for _ in 0..7 {
      now += day
      unmet += run_day(edit bolts, edit shipments, week, now)
    }

    if week % 4 == 0 {
      print_row([
        "{week}",
        bolts.demand_per(day).to_fixed(1),
        (bolts.delivery_time().float_seconds() / day.float_seconds()).to_fixed(1),
        "{bolts.target()}",
        "{bolts.on_hand()}",
        "{bolts.on_order()}",
        "{unmet}",
      ])
      unmet = 0
    }
  }
}
