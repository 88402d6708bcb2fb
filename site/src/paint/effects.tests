import shading { vec2 }

fn spots_of(event: Event, reef: Reef, progress: F32) -> List<Spot> {
  (effect_of(event, reef) else panic("it has an effect")).spots(reef, progress)
}

test "a spark flies from the fish that showed something to the one that saw it" {
  reef = Reef(1, 1.6)
  lesson = Event.learned(watcher: 3, reactor: 7, verdict: :dangerous)
  (first, last) = (spots_of(lesson, reef, 0)[0], spots_of(lesson, reef, 1)[0])
  expect reef.shoal.fish[7].distance_to(first.at) < 0.1 and first.color == spots.alarm
  expect reef.shoal.fish[3].distance_to(last.at) < 0.1
}

test "dust spreads a little way from a bite, and fades" {
  (reef, at) = (Reef(1, 1.6), vec2(40, 30))
  halfway = spots_of(:bit(3, at), reef, 0.5)
  expect not halfway.is_empty()
  expect halfway.all(speck => 0.5 < (speck.at - at).length() < 2 and speck.opacity > 0.3)
  expect spots_of(:bit(3, at), reef, 1).all(speck => speck.opacity == 0)
}

test "a spark doesn't pass to the newcomer that takes an eaten fish's number" {
  var reef = Reef(1, 1.6), flourishes = Effects()
  while not reef.shoal.events.any(event => event is :caught(_, _)) { reef.step() }
  victim = reef.shoal.fish.first_where(one => one.activity is :caught(_))?.id else panic("none is")
  other = (victim + 1) % 30
  lesson = each(Event.learned(victim, other, :harmless), Event.learned(other, victim, :harmless))
  flourishes.playing.push(effect_of(lesson, reef) else panic("a lesson has a spark"))
  flourishes.follow(reef)
  expect not flourishes.playing.any(effect => effect.shape is :spark(a, b) and [a, b].has(victim))
}
