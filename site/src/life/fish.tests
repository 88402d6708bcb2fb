import shading { vec2 }
import ./scenes { rock }
import ./shoal { Shoal }
import ./turf { Turf }

test "once the names run out, newcomers have them again with a number" {
  size = vec2(160, 100)
  var group = Shoal(1, size), weed = Turf(size)
  var born = group.fish.map(one => (one.name, one.temperament))
  while born.size < 93 {
    group.lose(0, rock())
    while group.fish[0].activity is :caught(_) { group.step([], edit weed) }
    born.push((group.fish[0].name, group.fish[0].temperament))
  }

  expect born[45..48] == [("Ziggy", :bold), ("Pip 2", :steady), ("Wren 2", :timid)]
  expect born[92] == ("Pip 3", :timid) and Set.of(born.map(one => one.0)).size == 93
}
