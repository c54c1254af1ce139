import ./playing { give_all }
import ./sample { lease_of, roll_of, tower_of }
import ./session { Session }

test "stops, skipped floors and stacked shafts" {
  var tower = Tower(4)
  tower.add_shaft(Shaft { number: 0, model: :local, stops: [0, 1] })
  tower.add_shaft(Shaft { number: 1, model: :express, stops: [0, 3] })
  tower.add_shaft(Shaft { number: 2, model: :local, stops: [3, 4] })
  tower.add_lobby(3)
  expect draw(tower, roll_of(tower, [lease_of(3, :law)])) == """
    Floor  Shafts  Rentable bays
        4  C       ...................  19  vacant
        3  C B*    ##############       14  Voss Legal, transfer lobby
        2    ||    ..................   18  vacant, NO WAY HERE
        1  A ||    .................    17  vacant
        G  A B*    street

    """
}

test "no shaft is hidden behind one that shares a floor with it" {
  tower = tower_of(4, [(:local, [0, 1]), (:express, [2, 3]), (:local, [3, 4])])
  expect draw(tower, RentRoll()) == """
    Floor  Shafts  Rentable bays
        4     C    ...................  19  vacant, NO WAY HERE
        3  B* C    .................    17  vacant, NO WAY HERE
        2  B*      ..................   18  vacant, NO WAY HERE
        1  A       ...................  19  vacant
        G  A       street

    """
}

test "a transfer lobby opens the floors above it" {
  var session = Session(1, 20)
  give_all(edit session, ["build 1", "local 4-5"])
  expect session.respond("tower").contains("NO WAY HERE")
  give_all(edit session, ["lobby 4"])
  expect not session.respond("tower").contains("NO WAY HERE")
  give_all(edit session, ["unlobby 4"])
  expect session.respond("tower").contains("NO WAY HERE")
}
