import shading { vec2 }
import ../rules/rehearsal { inspect }

test "a thread joins fish that trust each other, and each end shows its own fish's rating" {
  var group = Shoal(1, vec2(160, 100))
  inspect(edit group.society, 0, 2, 5, "aaaaaaaa")
  inspect(edit group.society, 0, 2, 5, "aaaaaaaa")
  inspect(edit group.society, 0, 2, 5, "ahh")
  inspect(edit group.society, 0, 7, 8, "ahh")

  [thread] = between(group) else panic("there should be one thread")
  expect (thread.from, thread.from_trust) == (group.fish[2].at, 0.15)
  expect (thread.to, thread.to_trust) == (group.fish[5].at, 0.6)
}

test "one fish's threads show its own ratings, and its grudges" {
  var group = Shoal(1, vec2(160, 100))
  inspect(edit group.society, 0, 7, 8, "ahh")
  expect held_by(group, 7).map(one => (one.to, one.is_grudge)) == [(group.fish[8].at, true)]
  expect held_by(group, 8).map(one => (one.to, one.is_grudge)) == [(group.fish[7].at, false)]
}
