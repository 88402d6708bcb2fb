import shading { Vec2, vec2 }
import ../life/fish { Meal }
import ../life/scenes {
  inspect_with_pip_and_dot, pip, quiet_reef, set_cruising, with_left_yellow_alive,
}
import ../life/sponge { Sponge }

// The place is in the pixels of a window of 1280 by 800.
fn sponge_near(reef: Reef, pixel: Vec2) -> Sponge {
  reef.sponges.first_where(one => (one.at * 8 - pixel).length() < 2)
    else panic("there's no sponge there")
}

fn grazing_near(reef: Reef, pixel: Vec2) -> Text {
  sponge = sponge_near(reef, pixel)
  meal = Meal { shelter: sponge.id, at: sponge.at }
  doing(reef, Fish { ..reef.shoal.fish[0], activity: :grazing(meal) }, :upright)
}

test "a card says which of two sponges of one color is meant, until one is pulled up" {
  var reef = Reef.lived_in(1, 1.6)
  expect grazing_near(reef, vec2(483, 235)) == "grazing by the left rose sponge"
  expect grazing_near(reef, vec2(874, 315)) == "grazing by the right rose sponge"
  expect grazing_near(reef, vec2(1074, 162)) == "grazing by the upper yellow sponge"
  expect grazing_near(reef, vec2(1119, 418)) == "grazing by the lower yellow sponge"
  expect grazing_near(reef, vec2(326, 631)) == "grazing by the red sponge"
  reef.uproot(sponge_near(reef, vec2(483, 235)).id)
  expect grazing_near(reef, vec2(874, 315)) == "grazing by the rose sponge"
}

test "a fish whose sponge is pulled up while the reef is paused isn't said to graze there" {
  var reef = Reef.lived_in(1, 1.6)
  for one in copy reef.shoal.fish {
    :grazing(meal) = one.activity else continue
    sponge = reef.sponges.first_where(other => other.id == meal.shelter) else continue
    expect doing(reef, one, :upright) == "grazing by {journal.lump_name(sponge.id, reef, :upright)}"
    reef.uproot(sponge.id)
    expect doing(reef, reef.shoal.fish[one.id], :upright) == "cruising"
    return
  }

  panic("no fish is grazing by a sponge")
}

test "a card says when its fish is going for a crumb" {
  var reef = quiet_reef()
  set_cruising(edit reef, pip, vec2(70, 60))
  expect reef.drop_crumb(vec2(80, 60))
  reef.step()
  expect doing(reef, reef.shoal.fish[pip], :upright) == "going for a crumb"
}

test "a card calls a hidden frogfish a sponge, and a found one a wild frogfish" {
  (start, left, _) = with_left_yellow_alive()
  var reef = copy start
  grazer = Fish { ..reef.shoal.fish[0], activity: :grazing(Meal { shelter: left.id, at: left.at }) }
  expect doing(reef, grazer, :upright) == "grazing by the left yellow sponge"
  expect knowledge(reef, 0).starts_with("Has judged 0 of 11 lumps")

  inspect_with_pip_and_dot(edit reef, left.id, "aaaaaaaa")
  expect doing(reef, grazer, :upright) == "grazing by a wild frogfish"
  expect doing(reef, Fish { ..grazer, activity: :inspecting(left.id) }, :upright)
    == "inspecting a wild frogfish"
}
