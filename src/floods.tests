import ./histories { Run, history_of, on_day }

fn young(size: Int) -> History { history_of([on_day(0, size - 1), on_day(5, 1)]) }

test "a young family's companions are the other young ones of up to twice its size" {
  (batch, aged) = (history_of([on_day(3, 10)]), history_of([Run { size: 1, oldest: 36 }]))
  floods = Floods.among([young(20), young(20), young(40), young(41), batch, aged])
  expect floods.companions_of(young(20)) == 60 and floods.companions_of(young(41)) == 80
  expect floods.companions_of(batch) == 0 and floods.companions_of(aged) == 0
}
