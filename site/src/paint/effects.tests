test "a spark doesn't pass to the newcomer that takes an eaten fish's number" {
  var reef = Reef(1, 1.6), flourishes = Effects()
  while not reef.shoal.events.any(event => event is :caught(_)) { reef.step() }
  victim = reef.shoal.fish.first_where(one => one.activity is :caught(_))?.id else panic("none is")
  other = (victim + 1) % 30
  lesson = each(Event.learned(victim, other, :harmless), Event.learned(other, victim, :harmless))
  flourishes.playing.push(effect_of(lesson, reef) else panic("a lesson has a spark"))
  flourishes.follow(reef)
  expect not flourishes.playing.any(effect => effect.shape is :spark(a, b) and [a, b].has(victim))
}
