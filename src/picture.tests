test "stops, skipped floors and stacked shafts" {
  var tower = Tower(4)
  tower.add_shaft(Shaft { number: 0, model: :local, stops: [0, 1] })
  tower.add_shaft(Shaft { number: 1, model: :express, stops: [0, 3] })
  tower.add_shaft(Shaft { number: 2, model: :local, stops: [3, 4] })
  tower.add_lobby(3)
  expect draw(tower) == """
    Floor  Shafts  Bays to let
        4  C       ###################  19
        3  C B*    ##############       14  transfer lobby
        2    ||    ##################   18  NO WAY HERE
        1  A ||    #################    17
        G  A B*    street

    """
}
