import ./filter { Filter }
import ./meter { Metrics }
import ./traffic { calm }

test "an allowance shrinks with each query, and is never more than the budget has left" {
  (room, left) = each((-1, -1), (0, -1), (1, 0), (10, 9), (11, 9))
  var meter = Meter.new(0, 10)
  allowance = Allowance.new(meter, room)
  _ = with Metrics = calm() { meter.count(Filter.everything()) }
  expect allowance.room(meter) == left and allowance.is_overspent(meter) == (left < 0)
}
