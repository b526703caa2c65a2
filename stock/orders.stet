// Orders that are outstanding, and the deliveries that fill them.
part of reorder

// Reports the delivery of all or part of an order. The order is outstanding until it has all come.
pub fn Stock.receive(edit self, id: OrderId, count: Units, now: Moment) fails Refusal {
  spec lacked = (old self).remaining(id)

  claim fails == (lacked == 0 or (old self).received() + count > max_units)
  claim if fails {
    identical(self, old self)
  } else {
    @has_booked(old self, received: count, used: 0, expired: 0) and @has_watched(old self, now)
  }

  claim if succeeds { @remaining(id) == max(lacked - count, 0) }
  claim @has_same_orders(old self, except: id)
  claim if succeeds and count > 0 {
    @is_out_of_stock() == (@free() == 0 or (old self).was_asked_after(now))
  }

  // It replaces excused units one for one, but none that expired after it was ordered.
  spec too_recent = min((old self).excused(), (old @ledger).expired_since(id))

  claim if succeeds and count > 0 {
    @excused() == min(max((old self).excused() - count, too_recent), @lacking())
  } else {
    @excused() == (old self).excused()
  }

  // A partly delivered order keeps its packs and its dates.
  claim if @order(id) is some(after) and (old self).order(id) is some(before) {
    after == Order { ..before, remaining: after.remaining }
  }

  order = @order(id) else fail Refusal.no_such_order(id)
  if not @ledger.has_room_for(count) { fail Refusal.too_many_received }
  @advance(now)
  if count == 0 { return }
  @note_delivery(count, @ledger.expired_since(id), now)
  @ledger.receive(id, count)

  // A delivery that seems to come before its order only shows that the clock was set back.
  if now >= order.placed_at {
    @lead_time.note_delivery(
      (now - order.placed_at).float_seconds(),
      expected: (order.expected_at - order.placed_at).float_seconds(),
      share: F64(min(count, order.remaining)) / F64(order.units),
      at: now,
    )
  }
}

// Reports units that came without an outstanding order, such as a return or a canceled order.
pub fn Stock.receive_unordered(edit self, count: Units, now: Moment) fails Refusal {
  claim fails == ((old self).received() + count > max_units)
  claim if fails {
    identical(self, old self)
  } else {
    @has_booked(old self, received: count, used: 0, expired: 0) and @has_watched(old self, now)
  }

  claim identical(@ledger.orders, old @ledger.orders)
  claim if succeeds and count > 0 {
    @is_out_of_stock() == (@free() == 0 or (old self).was_asked_after(now))
  }

  claim if succeeds and count > 0 {
    @excused() == min(max((old self).excused() - count, 0), @lacking())
  } else {
    @excused() == (old self).excused()
  }

  if not @ledger.has_room_for(count) { fail Refusal.too_many_received }
  @advance(now)
  if count == 0 { return }
  @note_delivery(count, expired_since: 0, now)
  @ledger.add(count)
}

// Gives up on what's left of an order that couldn't be placed or won't come. Until then it counts
// toward the target, however late it is.
pub fn Stock.cancel(edit self, id: OrderId) fails Refusal {
  claim fails == ((old self).order(id) is none)
  claim if fails {
    identical(self, old self)
  } else {
    @has_booked(old self, received: 0, used: 0, expired: 0)
  }

  claim @order(id) is none and @has_same_orders(old self, except: id)
  claim identical(self, Stock { ..old self, ledger: @ledger })

  if not @ledger.close(id) { fail Refusal.no_such_order(id) }
}

// Finds an order that's still outstanding.
pub fn Stock.order(self, id: OrderId) -> Order? { try @ledger.orders.get(id) }

// The outstanding orders, oldest first.
pub fn Stock.orders(self) -> List<Order> {
  claim every order in result { @order(order.id) == order }
  claim every _, order in @ledger.orders { result.has(order) }
  claim result.sum(order => order.remaining) == @on_order()

  @ledger.orders.values().sorted_by(order => Int(order.id))
}

// Call it before the delivery is booked.
fn Stock.note_delivery(edit self, count: PositiveUnits, expired_since: Int, now: Moment) {
  @target.note_delivery(count, expired_since, balance: @balance() + count)
  @outage.note_withdrawal_or_delivery(now)
}
