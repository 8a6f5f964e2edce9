// Draws the pond from the bottom up, and then develops the picture.
import browser
import gpu
import graphics { Frame, RenderPass, Sampler, Texture }
import shading { Rgb, Vec2, black, direction, exp, sqrt, transparent }
import ../pond/pond { Pond }
import ./cast
import ./eddy
import ./figure { Figure }
import ./lens { Lens }
import ./lights
import ./lilies
import ./night { Night }
import ./plants { Blade, Plants }
import ./rings { Ring }
import ./streak { Streak }
import ./tadpoles
import ./toy { Toy }
import ./water

// A texture with smaller copies of itself is cheap to blur.
const blurrable = Sampler { repeats: false, srgb: false, most_mipmaps: 5 }

// `overlay` is drawn over everything else.
pub fn draw(pond: Pond, scenery: Plants, overlay: [Streak], lens: Lens, canvas: HTMLCanvasElement) {
  var frame = Frame.new(canvas)
  (width, height) = (max(frame.width, frame.height), min(frame.width, frame.height))
  ripples = frame.render_to_texture(width, height, transparent, sampler: blurrable, (edit pass) => {
    pass.camera = lens.camera
    draw_ripples(edit pass, pond)
  })

  time = pond.habitat.time()
  night = Night { lens, time, pixel: lens.camera.size.y / F32(height), ripples }
  scene = frame.render_to_texture(width, height, transparent, sampler: blurrable, (edit pass) => {
    pass.camera = lens.camera
    pass.fill(pixel => water.color_at(pixel.position_2d(), night))
    foam = pond.hand.map(hand => eddy.streaks(hand, time)) else []
    draw_streaks(edit pass, tadpoles.streaks(pond) + foam, night)
    draw_surface(edit pass, pond, scenery, night)
    draw_blades(edit pass, scenery.bank, night)
    draw_streaks(edit pass, lights.streaks(pond) + overlay, night)
  })

  glow = frame.render_to_texture(320, 200, transparent, (edit pass) => {
    pass.fill(pixel => blur(scene, pixel.uv, night))
  })

  frame.render_to_screen(black, (edit pass) => pass.fill(pixel => {
    uv = lens.turn(pixel.uv)
    vignette = 1.15 - (uv - 0.5).length_squared() * 0.9
    develop((scene.sample(uv).rgb() + glow.sample(uv).rgb() * 0.3) * vignette)
  }))
}

fn draw_ripples(edit pass: RenderPass, pond: Pond) {
  pass.draw_quads(
    gpu.Buffer.of(pond.habitat.ripples.map(ripple => Ring.of(ripple, pond.habitat.now))),
    :sum,
    ring => ring.quad(),
    (pixel, ring) => ring.color_at(pixel.position_2d()),
  )
}

// Swimmers pass under the pads.
fn draw_surface(edit pass: RenderPass, pond: Pond, scenery: Plants, night: Night) {
  frogs = cast.figures(pond)
  draw_frogs(edit pass, frogs.filter(frog => frog.sunk > 0), night)
  draw_blades(edit pass, scenery.flowers, night)
  pass.draw_quads(
    gpu.Buffer.of(pond.habitat.pads),
    :alpha,
    pad => lilies.quad(pad),
    (pixel, pad) => lilies.color_at(pad, pixel.position_2d(), night),
  )

  toys = gpu.Buffer.of(pond.decoys.map(Toy.of))
  pass.draw_quads(
    toys,
    :alpha,
    toy => toy.quad(),
    (pixel, toy) => toy.ring_at(pixel.position_2d(), night),
  )
  draw_frogs(edit pass, frogs.filter(frog => frog.sunk == 0), night)
  pass.draw_quads(
    toys,
    :alpha,
    toy => toy.quad(),
    (pixel, toy) => toy.key_at(pixel.position_2d(), night),
  )
}

fn draw_frogs(edit pass: RenderPass, frogs: [Figure], night: Night) {
  pass.draw_quads(
    gpu.Buffer.of(frogs),
    :premultiplied,
    figure => figure.quad(),
    (pixel, figure) => figure.color_at(pixel.position_2d(), night),
  )
}

fn draw_blades(edit pass: RenderPass, blades: gpu.Buffer<Blade>, night: Night) {
  pass.draw_quads(
    blades,
    :alpha,
    blade => blade.quad(night.time),
    (pixel, blade) => blade.color_at(pixel.position_2d(), night),
  )
}

fn draw_streaks(edit pass: RenderPass, streaks: [Streak], night: Night) {
  pass.draw_quads(
    gpu.Buffer.of(streaks),
    :add,
    streak => streak.quad(),
    (pixel, streak) => streak.color_at(pixel.position_2d(), night),
  )
}

const blur_samples = 20

// Turning by this much each time spreads samples evenly around a point.
const golden_angle: F32 = 2.39996

fn blur(scene: Texture, uv: Vec2, night: Night) -> Rgb {
  var sum = black
  for k in 0..blur_samples {
    reach = (F32(k) + 0.5) / F32(blur_samples) * 4
    offset = direction(F32(k) * golden_angle) * reach / night.lens.camera.size
    sum += scene.sample(uv + offset, (sqrt(reach) * 0.9 / night.pixel).log2()).rgb()
  }

  sum / F32(blur_samples)
}

// Shadows deepen, and bright light fades gently toward white, as they do on film.
fn develop(light: Rgb) -> Rgb {
  spill = (light.r + light.g + light.b).powi(2) * 0.012
  light.map(amount => (1 - exp((max(amount, 0) + spill) * -1.7)).pow(1.2))
}
