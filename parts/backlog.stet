// The requests that are waiting for stock, and what's owed to them.
import json { Json }
import ./units { PositiveUnits, Units, max_units }

// Waiting requests are numbered from 1 in each stock.
pub type RequestId = distinct Int

pub data Request {
  id: RequestId,
  made_at: Moment,
  units: PositiveUnits,
  remaining: PositiveUnits,  // The units that haven't been served yet.
} where remaining <= units

pub type Backlog {
  pub readonly requests: Map<RequestId, Request> = Map(),
  pub readonly owed: Units = 0,
  pub readonly last_id: Int = 0,
}
  claim @owed == @requests.values().sum(request => request.remaining)
  claim every id, request in @requests { request.id == id and Int(id) <= @last_id }

pub Backlog is Json

pub fn Backlog.new() -> Backlog { Backlog {} }

pub fn Backlog.has_room_for(self, units: Units) -> Bool { @owed + units <= max_units }

pub fn Backlog.add(edit self, units: PositiveUnits, made_at: Moment) -> RequestId {
  proved require @has_room_for(units)

  @last_id += 1
  id = RequestId(@last_id)
  @requests[id] = Request { id, made_at, units, remaining: units }
  @owed += units
  id
}

// These units are no longer owed to a request, which stops waiting once it lacks nothing.
pub fn Backlog.release(edit self, id: RequestId, units: Units) {
  proved require @requests.get(id) is some(waiting) and units <= waiting.remaining

  request = @requests[id]
  if units < request.remaining {
    @requests[id] = Request { ..request, remaining: request.remaining - units }
  } else {
    _ = @requests.swap_remove(id)
  }

  @owed -= units
}
