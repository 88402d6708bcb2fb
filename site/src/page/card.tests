test "a fish whose sponge is pulled up while the reef is paused isn't said to graze there" {
  var reef = Reef.lived_in(1, 1.6)
  for one in copy reef.shoal.fish {
    :grazing(meal) = one.activity else continue
    sponge = reef.sponges.first_where(other => other.id == meal.shelter) else continue
    expect doing(reef, one) == "grazing by the {sponge.hue.name} sponge"
    expect reef.uproot(sponge.at)
    expect doing(reef, reef.shoal.fish[one.id]) == "cruising"
    return
  }

  panic("no fish is grazing by a sponge")
}
