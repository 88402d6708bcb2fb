import shading { vec2 }
import ../rules/rehearsal { inspect }
import ./fish { Meal }
import ./scenes { rock }

// Fish 0 has found the rock harmless, and is feeding beside it. Fish 2 is that far from it.
fn watching_a_grazer(distance: F32) -> Shoal {
  var group = Shoal(1, vec2(160, 100))
  inspect(edit group.society, rock().id, 0, 1, "aaaaaaaa")
  group.fish[0].at = vec2(58, 50)
  group.fish[0].activity = :grazing(Meal { shelter: 1, at: vec2(57, 50) })
  group.fish[2].at = vec2(58 + distance, 50)
  group
}

test "a fish learns from a grazer that's in sight, and not from one that's just beyond" {
  var near = watching_a_grazer(19), far = watching_a_grazer(19.1)
  look_around(edit near, 2, [rock()])
  look_around(edit far, 2, [rock()])
  expect near.society.verdict(2, 1) == :harmless and far.society.verdict(2, 1) is none
}

test "a fish that knows, but isn't showing it, teaches nobody" {
  var group = watching_a_grazer(5)
  group.fish[0].activity =
    each(:cruising, :inspecting(1), :grazing(Meal { shelter: 1, at: vec2(42, 50) }))
  look_around(edit group, 2, [rock()])
  expect group.society.verdict(2, 1) is none
}

// A fright lasts a second and a half, in which a warning can run out and be replaced by hearsay.
test "a fish that's still fleeing reassures nobody, even if it has since been reassured" {
  var group = watching_a_grazer(25)
  group.fish[3].at = vec2(70, 50)
  group.society.see_catch(3, 9, 1)
  for _ in 0..69 { group.society.pass_second() }

  // The grazer's verdict is made fresh, since it's as old as the warning.
  inspect(edit group.society, rock().id, 0, 1, "aaaaaaaa")
  group.fish[3].bolt_from(rock())
  group.society.pass_second()
  look_around(edit group, 3, [rock()])
  expect group.society.verdict(3, 1) == :harmless and group.fish[3].activity is :bolting(_)

  look_around(edit group, 2, [rock()])
  expect group.society.verdict(2, 1) is none
}
