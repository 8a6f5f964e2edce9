// A frog as it's seen from above. In its own frame, x runs toward its nose and y out to either
// side.
import shading {
  Quad, Rgb, Rgba, Vec2, abs, black, direction, exp, mix, noise, rgb, saturate, smoothstep, vec2,
}
import ./night { Night, moonlight, moonward }

// These run from 0.0 to 1.0: `stretch` straightens the legs, `sacs` swells the vocal sacs, `girth`
// fills out the belly, and `sunk` lowers the body into the water. `lift` is its height in the air.
// `accent` is the light that its back and its sacs give off.
pub data Figure {
  at: Vec2,
  heading: F32,
  size: F32,
  skin: Rgb,
  accent: Rgb = black,
  stretch: F32 = 0,
  sacs: F32 = 0,
  girth: F32 = 0.5,
  sunk: F32 = 0,
  lift: F32 = 0,
  opacity: F32 = 1,
}

fn Figure.scale(self) -> F32 { @size * (1 + @lift * 0.11) }

fn Figure.shadow_offset(self) -> Vec2 { moonward * -(0.35 + @lift * 1.1) }

pub fn Figure.quad(self) -> Quad {
  Quad.square(@at, @scale() * (4 + @stretch * 2.8) + @shadow_offset().length())
}

fn Figure.local(self, at: Vec2) -> Vec2 {
  turned = (at - @at).rotate(direction(-@heading)) / @scale()
  vec2(turned.x, abs(turned.y))
}

pub fn Figure.color_at(self, at: Vec2, night: Night) -> Rgba? {
  local = @local(at)
  outside = @outline(local)
  shadow = smoothstep(0.4, -0.3, @outline(@local(at - @shadow_offset()))) * 0.65 * (1 - @sunk)
  sac = @sac_outline(local)
  if min(outside, sac) > 0.3 and shadow == 0 { return none }

  // If a small step toward the moon leads out of the body, this part faces the moon.
  facing = (@outline(@local(at + moonward * 0.3)) - outside) / 0.3
  lit = @skin_at(local, outside) * night.light(at, moonward * (facing * 1.2))
  gleam = moonlight * (smoothstep(0.55, 0.95, facing) * exp(-(outside + 0.35).powi(2) * 40) * 0.1)
  saddle = smoothstep(0.1, -0.1, oval(local - vec2(-0.25, 0), vec2(1.45, 0.3 + @girth * 0.3)))
  body = @with_eyes(lit.mix(lit * 0.25, saddle) + gleam + @glow_at(local, saddle), local)

  // The legs and rump go under first, and the eyes last.
  covered = night.coverage(outside * @scale())
  solid = covered * (1 - @sunk * smoothstep(1.2, -2.5, local.x - local.y * 0.5) * 0.72)
  swollen = night.coverage(sac * @scale()) * (1 - covered)
  sac_color = @accent * (0.9 + @sacs * smoothstep(0, -0.9, sac) * 2.6)
  alpha = solid + swollen
  (body * solid + sac_color * swollen).with_alpha(alpha + shadow * (1 - alpha)) * @opacity
}

fn Figure.skin_at(self, local: Vec2, outside: F32) -> Rgb {
  blotches = smoothstep(0.55, 0.68, noise(local * 2.1 + @size * 70))
  @skin * ((1 - blotches * 0.55) * (0.45 + smoothstep(0, -0.4, outside) * 0.55))
}

// The saddle on its back glows, and the sacs light its cheeks.
fn Figure.glow_at(self, local: Vec2, saddle: F32) -> Rgb {
  @accent
    * (saddle * (0.62 - local.y * 0.55) + @sacs * exp((local - vec2(0.9, 1)).length() * -1.8) * 0.7)
}

const eye: Vec2 = vec2(1.4, 0.66)

fn Figure.with_eyes(self, color: Rgb, local: Vec2) -> Rgb {
  iris = smoothstep(0.36, 0.29, (local - eye - 0.05).length())
  pupil = smoothstep(0.25, 0.18, ((local - eye - 0.09) * vec2(0.85, 1.15)).length())
  color.mix(rgb(0.75, 0.55, 0.14).mix(black, pupil), iris)
}

fn Figure.sac_outline(self, local: Vec2) -> F32 {
  (local - vec2(0.85, 0.6 + @sacs * 0.75)).length() - @sacs * 0.95
}

// The distance to the frog's outline, which is negative inside it.
fn Figure.outline(self, local: Vec2) -> F32 {
  belly = oval(local - vec2(-0.3, 0), vec2(1.65, 0.82 + @girth * 0.45))
  head = min(oval(local - vec2(1.1, 0), vec2(1.15, 0.85)), (local - eye).length() - 0.44)
  legs = min(hind_leg(local, @stretch), foreleg(local, max(@stretch, @sunk * 0.5)))
  min(blend(belly, head), legs)
}

fn hind_leg(at: Vec2, stretch: F32) -> F32 {
  knee = vec2(-0.45, 1.85).mix(vec2(-2.9, 1), stretch)
  ankle = vec2(-2.05, 1.3).mix(vec2(-4.3, 0.5), stretch)
  toeward = direction(mix(0.95, 2.85, stretch))
  thigh = limb(at, vec2(-1.45, 0.45), knee, 0.52, 0.36)
  shin = limb(at, knee, ankle, 0.36, 0.2)
  sole = ankle + toeward * 0.95
  min(min(thigh, shin), min(limb(at, ankle, sole, 0.2, 0.14), toes(at - sole, toeward, 0.85)))
}

fn foreleg(at: Vec2, tucked: F32) -> F32 {
  elbow = vec2(0.55, 1.5).mix(vec2(0.1, 1.35), tucked)
  toeward = direction(mix(0.1, 2.9, tucked))
  wrist = elbow + toeward * 0.85
  arm = min(limb(at, vec2(0.6, 0.7), elbow, 0.26, 0.2), limb(at, elbow, wrist, 0.2, 0.14))
  min(arm, toes(at - wrist, toeward, 0.55))
}

// Three toes, whose tips are wider than their roots.
fn toes(at: Vec2, toeward: Vec2, length: F32) -> F32 {
  mirrored = vec2(at.dot(toeward), abs(at.cross(toeward)))
  middle = limb(mirrored, Vec2.zero(), vec2(length, 0), 0.08, 0.12)
  min(middle, limb(mirrored, Vec2.zero(), vec2(0.7, 0.6) * length, 0.08, 0.12))
}

// A line whose radius changes evenly along it.
fn limb(at: Vec2, start: Vec2, end: Vec2, start_radius: F32, end_radius: F32) -> F32 {
  along = saturate((at - start).dot(end - start) / (end - start).length_squared())
  (at - start.mix(end, along)).length() - mix(start_radius, end_radius, along)
}

fn oval(at: Vec2, radii: Vec2) -> F32 { ((at / radii).length() - 1) * radii.y }

// Joins two shapes with a fillet.
fn blend(a: F32, b: F32) -> F32 { min(a, b) - max(0.4 - abs(a - b), 0).powi(2) * 0.6 }
