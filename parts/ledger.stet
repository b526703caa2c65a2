// The books of one stock: what's on hand, and what's on its way.
import json { Json }
import ./packs { PackSizes, Packs, cover, smallest, units_in }
import ./units { Shortfall, Units, max_units }

// Orders are numbered from 1 in each stock.
pub type OrderId = distinct Int

pub data Order {
  id: OrderId,
  packs: List<Packs>,
  units: Int,      // What the packs hold in all.
  remaining: Int,  // The units that haven't been delivered yet.
  placed_at: Moment,
  expected_at: Moment,
} where 1 <= remaining <= units

pub type Ledger {
  pub readonly on_hand: Units,
  pub readonly received: Units,
  pub readonly used: Units = 0,
  pub readonly expired: Units = 0,
  pub readonly orders: Map<OrderId, Order> = Map(),
  pub readonly on_order: Int = 0,
  last_id: Int = 0,

  // A tally of expired units, and what it stood at when each outstanding order was placed, if
  // not 0. It isn't `expired`, since a save that has no tally has to start it at 0 for all of its
  // orders.
  expiry_tally: Units = 0,
  tally_at_order: Map<OrderId, Units> = Map(),
}
  claim @on_hand == @received - @used - @expired
  claim @on_order == @orders.values().sum(order => order.remaining)
  claim every id, order in @orders { order.id == id and Int(id) <= @last_id }
  claim every id, tally in @tally_at_order { @orders.has(id) and tally <= @expiry_tally }

pub Ledger is Json

pub fn Ledger.new(on_hand: Units) -> Ledger { Ledger { on_hand, received: on_hand } }

pub fn Ledger.on_hand_and_on_order(self) -> Int { @on_hand + @on_order }

// The units whose expiry was reported while this order was outstanding.
pub fn Ledger.expired_since(self, id: OrderId) -> Int {
  @expiry_tally - (@tally_at_order.get(id) else 0)
}

pub fn Ledger.use_up(edit self, units: Units) {
  proved require units <= @on_hand

  @on_hand -= units
  @used += units
}

pub fn Ledger.expire(edit self, units: Units) {
  proved require units <= @on_hand

  @on_hand -= units
  @expired += units
  @expiry_tally += units
}

pub fn Ledger.has_room_for(self, units: Units) -> Bool { @received + units <= max_units }

pub fn Ledger.add(edit self, units: Units) {
  proved require @has_room_for(units)

  @on_hand += units
  @received += units
}

// Takes in a delivery. Units beyond what the order lacked are on the shelf all the same, so they're
// counted, but not against any other order.
pub fn Ledger.receive(edit self, id: OrderId, units: Units) {
  proved require @orders.has(id) and @has_room_for(units)

  order = @orders[id]
  @add(units)
  if units < order.remaining {
    @orders[id] = Order { ..order, remaining: order.remaining - units }
    @on_order -= units
  } else {
    _ = @close(id)
  }
}

// Stops waiting for an order, because it has all come or was canceled. Returns false if it wasn't
// outstanding.
pub fn Ledger.close(edit self, id: OrderId) -> Bool {
  order = @orders.swap_remove(id) else return false
  @on_order -= order.remaining
  _ = @tally_at_order.swap_remove(id)
  true
}

// Orders what the stock lacks of a level, counting what's already on its way.
//
// It's inline so that the order isn't handed back through memory, and its packs needn't be copied
// for a caller that doesn't read them.
pub inline fn Ledger.order_up_to(
  edit self,
  level: Int,
  sizes: PackSizes,
  placed_at: Moment,
  expected_at: Moment,
) -> Order? {
  claim (result is none) == ((old self).on_hand_and_on_order() >= level)
  claim if result is some(order) {
    level <= @on_hand_and_on_order() < level + smallest(sizes)
      and @on_order == old @on_order + order.units
      and order.units == units_in(order.packs)
      and every packs in order.packs { sizes.has(packs.size) }
  }

  if @on_hand_and_on_order() >= level { return none }
  packs = cover(Shortfall(level - @on_hand_and_on_order()), sizes)
  units = packs.sum(each => each.size * each.count)
  @last_id += 1
  order = Order { id: OrderId(@last_id), packs, units, remaining: units, placed_at, expected_at }
  @orders[order.id] = order
  @on_order += units
  if @expiry_tally > 0 { @tally_at_order[order.id] = @expiry_tally }
  order
}

pub spec fn Ledger.has_issued(self, id: OrderId) -> Bool { Int(id) <= @last_id }
