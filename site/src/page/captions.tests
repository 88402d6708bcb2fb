const hidden = Frogfish { at: vec2(50, 50), still_for: 30, cover: 2 }

expect frogfish_status(hidden) == "could fool all but the bravest"
expect frogfish_status(Frogfish { ..hidden, cover: 1 }) == "could fool a nervous pair"
expect frogfish_status(Frogfish { ..hidden, cover: 0 }) == "looks odd, so far from any sponge"
expect frogfish_status(Frogfish { ..hidden, still_for: 2 }) == "is blending in"
expect frogfish_status(Frogfish { ..hidden, lure: 1 }) == "is waving its lure"
expect frogfish_status(Frogfish { ..hidden, is_found_out: true }) == "has been found out"
expect frogfish_status(Frogfish { ..hidden, is_found_out: true, digesting: 5 }) == "is digesting"
