fn call(from: Floor, to: Floor) -> Call { Call { person: 0, from, to, made_at: 0s } }

test "a full car takes people again once some have got out" {
  var car = Car(Shaft { number: 0, model: :local, stops: [0, 5, 6] })
  expect not car.board(call(0, 4), 0s) and not car.board(call(5, 6), 0s)
  for i in 0..12 {
    expect car.board(call(0, if i < 3 { 5 } else { 6 }), 0s)
  }

  expect not car.board(call(0, 5), 0s)

  car.move_to(5)
  expect car.room() == 3
  expect car.let_out().size == 3
  expect car.board(call(5, 6), 20s)
}
