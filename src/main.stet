import ./picture
import ./shaft { Shaft }
import ./tower { Tower }

fn main() {
  var tower = Tower(4)
  tower.add_shaft(Shaft { number: 0, model: :local, stops: [0, 1, 2, 3, 4] })
  Console.print(picture.draw(tower).trim_end())
}
