// Why a stock can refuse a report. Only Stock refuses, and its parts require that it has checked.
import ./backlog { RequestId }
import ./ledger { OrderId }
import ./units { Units, max_units }

pub type Refusal =
  | not_enough(on_hand: Units)
  | not_enough_free(free: Units)  // A withdrawal gets this one instead while anything is owed.
  | no_such_order(OrderId)
  | no_such_request(RequestId)
  | more_than_owed(remaining: Units)
  | too_many_received
  | too_many_owed

pub Refusal is Shown {
  fn text(self) -> Text {
    match self {
      :not_enough(on_hand) => "not enough stock, with {on_hand} on hand"
      :not_enough_free(free) => "not enough stock, with {free} free"
      :no_such_order(id) => "order {Int(id)} isn't outstanding"
      :no_such_request(id) => "request {Int(id)} isn't waiting"
      :more_than_owed(remaining) => "the request only lacks {remaining}"
      :too_many_received => "a stock can't receive more than {max_units} units in all"
      :too_many_owed => "a stock can't owe more than {max_units} units"
    }
  }
}
