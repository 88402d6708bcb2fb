// Draws the reef from the floor up.
import browser
import gpu
import graphics { Frame, RenderPass }
import shading { Rgb, Vec2, black, exp, transparent, vec2 }
import ../lens { Shot }
import ../life/reef { Reef }
import ../rules/ids { FishId }
import ./corals { Branch }
import ./effects { Effects }
import ./fishes
import ./hunter
import ./marks
import ./spots
import ./threads
import ./meadow { Blade, Meadow }
import ./sponges
import ./water { Water }

// What never changes, and so stays on the GPU.
pub type Scenery { blades: gpu.Buffer<Blade>, branches: gpu.Buffer<Branch> }

pub fn Scenery.new(reef_size: Vec2) -> Scenery {
  Scenery { blades: meadow.blades(reef_size), branches: corals.branches(reef_size) }
}

pub fn Scenery.draw(
  self,
  canvas: HTMLCanvasElement,
  reef: Reef,
  flourishes: Effects,
  followed: FishId?,
  shot: Shot,
) {
  var frame = Frame.new(canvas)
  (width, height) = match shot.orientation {
    :upright => (frame.width, frame.height)
    :turned => (frame.height, frame.width)
  }

  pixel = shot.camera.size.y / F32(height)
  water = Water { time: reef.seconds(), reef_size: reef.size, pixel }
  picture = frame.render_to_texture(width, height, transparent, (edit pass) => {
    pass.camera = shot.camera
    @draw_floor(edit pass, reef, water)
    corals.draw(edit pass, @branches, water)
    sponges.draw(edit pass, reef.sponges, water)
    if reef.round is some(race) { hunter.draw_tells(edit pass, race.tells(), water) }
    hunter.draw(edit pass, [reef.hunter] + reef.exposed(), water)
    fishes.draw_shadows(edit pass, reef.shoal.fish)

    // What's drawn after this is left unshaded, so that it stands out.
    pass.fill_with_alpha(:multiply, at => water.sunlight(at.position_2d()).opaque())
    draw_thoughts(edit pass, reef, followed, water)
    spots.draw(edit pass, reef.shoal.crumbs.lying.flat_map(marks.morsel), water)
    fishes.draw(edit pass, reef.shoal.fish, water)
    spots.draw(edit pass, flourishes.spots(reef), water)
  })

  frame.render_to_screen(black, (edit pass) => {
    pass.fill(at => develop(at.sample(picture, shot.share_of_picture(at.uv)).rgb()))
  })
}

// While a fish is followed, the threads are its own opinions, and not the whole shoal's.
fn draw_thoughts(edit pass: RenderPass, reef: Reef, followed: FishId?, water: Water) {
  (group, lumps) = (reef.shoal, reef.lumps())
  outlook = if followed is some(id) { marks.outlook(group, id, lumps) } else { [] }
  bonds = if followed is some(id) { threads.held_by(group, id) } else { threads.between(group) }
  spots.draw(edit pass, marks.on_floor(group, lumps) + marks.trail(reef.hunter) + outlook, water)
  threads.draw(edit pass, bonds, water)
}

fn Scenery.draw_floor(self, edit pass: RenderPass, reef: Reef, water: Water) {
  weed = Meadow(reef.turf)
  pass.fill(pixel => weed.floor_color(pixel.position_2d()))
  pass.draw_quads(
    @blades,
    :alpha,
    blade => blade.quad(weed, water),
    (pixel, blade) => blade.color_at(pixel, water),
  )
}

// Adds the blue of the water overhead, and lets bright colors fade gently to white.
fn develop(light: Rgb) -> Rgb {
  (light + Rgb { r: 0, g: 0.008, b: 0.018 }).map(amount => 1 - exp(amount * -1.45))
}
