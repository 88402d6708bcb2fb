import shading { Vec2 }

const hidden = Frogfish { at: vec2(50, 50), still_for: 30, cover: 2 }

expect frogfish_status(hidden) == "could fool all but the bravest"
expect frogfish_status(Frogfish { ..hidden, cover: 1 }) == "could fool a nervous pair"
expect frogfish_status(Frogfish { ..hidden, cover: 0 }) == "looks odd, so far from any sponge"
expect frogfish_status(Frogfish { ..hidden, still_for: 2 }) == "is blending in"
expect frogfish_status(Frogfish { ..hidden, lure: 1 }) == "is waving its lure"
expect frogfish_status(Frogfish { ..hidden, is_found_out: true }) == "has been found out"
expect frogfish_status(Frogfish { ..hidden, is_found_out: true, digesting: 5 }) == "is digesting"

// The place on the reef that each tag hangs from, by its lump's number.
pub fn tag_anchors(group: Shoal, shot: Shot) -> List<(Int, Vec2)> {
  tags(group, shot).map(tag => (tag.lump, shot.place_at(vec2(tag.left, tag.top) / 100)))
}
