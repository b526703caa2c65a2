// Requests that wait until they're served or given up.
part of reorder

// Records a request that will wait until it's served. Its units are owed from now on, so they're
// ordered, and kept from withdrawals. This is the only time that it counts as demand.
pub fn Stock.record_request(edit self, count: PositiveUnits, now: Moment) -> RequestId
    fails Refusal {
  claim fails == ((old self).owed() + count > max_units)
  claim if fails {
    identical(self, old self)
  } else {
    Int(result) == old @backlog.last_id + 1
      and Int(result) == @backlog.last_id
      and @request(result) == Request { id: result, made_at: now, units: count, remaining: count }
      and @has_same_requests(old self, except: result)
      and @owed() == (old self).owed() + count
      and @has_watched(old self, now)
  }

  claim identical(@ledger, old @ledger)

  claim if succeeds and count > (old self).free() + (old self).excused_beyond_owed() {
    @surplus_seconds() == 0.0 and (@target.ran_low or @awaited() > 0)
  }

  claim if (old self).free() == 0 and count <= min((old self).excused_beyond_owed(), @target()) {
    @target.ran_low == old @target.ran_low
  }

  if not @backlog.has_room_for(count) { fail Refusal.too_many_owed }
  @advance(now)
  covered = min(count, @free())
  left = @balance() - covered
  id = @backlog.add(count, made_at: now)
  if covered > 0 { @note_withdrawal(covered, now) }
  if covered < count {
    @note_unmet(count - covered, balance: left, now, is_lost: false)
  }

  id
}

// Hands over all or part of what a waiting request lacks. Any request can be served, in any order.
pub fn Stock.serve(edit self, id: RequestId, count: Units, now: Moment) fails Refusal {
  spec lacked = (old self).owed_to(id)

  claim fails == (lacked == 0 or count > lacked or count > (old self).on_hand())
  claim if fails {
    identical(self, old self)
  } else {
    @has_booked(old self, received: 0, used: count, expired: 0)
      and @owed_to(id) == lacked - count
      and @owed() == (old self).owed() - count
      and @has_watched(old self, now)
  }

  claim identical(@ledger.orders, old @ledger.orders) and @has_same_requests(old self, except: id)

  // A partly served request keeps its date and its units.
  claim if @request(id) is some(after) and (old self).request(id) is some(before) {
    after == Request { ..before, remaining: after.remaining }
  }

  request = @request(id) else fail Refusal.no_such_request(id)
  if count > request.remaining { fail Refusal.more_than_owed(request.remaining) }
  if count > @on_hand() { fail Refusal.not_enough(@on_hand()) }
  @advance(now)
  @ledger.use_up(count)
  @backlog.release(id, count)
}

// Stops owing what a waiting request lacks. What it taught stays learned, and no order is canceled.
pub fn Stock.give_up(edit self, id: RequestId, now: Moment) fails Refusal {
  claim fails == ((old self).request(id) is none)
  claim if fails {
    identical(self, old self)
  } else {
    @owed() == (old self).owed() - (old self).owed_to(id)
      and @awaited() == min((old self).awaited(), @lacking())
      and @excused() == min((old self).excused(), @lacking())
      and @has_watched(old self, now)
  }

  claim @request(id) is none and @has_same_requests(old self, except: id)
  claim identical(@ledger, old @ledger)
  claim @is_out_of_stock() == (@free() == 0 or old @outage is not :over)

  lacks = @request(id)?.remaining else fail Refusal.no_such_request(id)
  @advance(now)
  @target.note_given_up(balance: @balance() + lacks)
  @backlog.release(id, lacks)
}

// Finds a request that's still waiting.
pub fn Stock.request(self, id: RequestId) -> Request? { try @backlog.requests.get(id) }

// The waiting requests by number, each with what to promise if they're served in that order.
pub fn Stock.requests(self) -> List<Promised> {
  claim every listed in result { @request(listed.request.id) == listed.request }
  claim every _, request in @backlog.requests { result.any(listed => listed.request == request) }
  claim every at in 1..result.size { Int(result[at - 1].request.id) <= Int(result[at].request.id) }
  claim result.sum(listed => listed.request.remaining) == @owed()
  claim every at, listed in result {
    is_fair(
      listed.promise,
      result[..at + 1].sum(each => each.request.remaining),
      @on_hand(),
      @ledger.orders.values(),
    )
  }

  by_number = @backlog.requests.values().sorted_by(request => Int(request.id))
  share_out(by_number, @on_hand(), @ledger.orders.values())
}
