// Draws a frame. The city is painted in its daytime colors, and then lit by the sky and the lamps.
import browser
import gpu
import graphics { Extent, Frame, RenderPass, Texture }
import shading { Vec2, black, rgb, transparent, white }
import ../world/camera { Camera }
import ../world/world { World }
import ./channels
import ./cues
import ./fireworks
import ./fixtures
import ./ground
import ./lamps { Building }
import ./light { Light }
import ./party
import ./paving
import ./people { Throng }
import ./props { Prop }
import ./shapes { Shape }
import ./sights
import ./townscape
import ./trails
import ./water { Current }

const shade = rgb(0.46, 0.5, 0.7)

// The scenery, which is the same in every frame. The game isn't in it, and so outlasts a lost GPU.
pub type Scene {
  flow: gpu.Buffer<Current>,
  paving: gpu.Buffer<Shape>,
  props: gpu.Buffer<Prop>,
  street_lamps: gpu.Buffer<Shape>,
  decorations: gpu.Buffer<Shape>,
  lanterns: gpu.Buffer<Shape>,
  buildings: List<Building>,
}

pub fn Scene.new() -> Scene {
  town = townscape.all()
  Scene {
    flow: gpu.Buffer.of(water.currents()),
    paving: gpu.Buffer.of(paving.all()),
    props: gpu.Buffer.of(town),
    street_lamps: gpu.Buffer.of(lamps.street_lamps()),
    decorations: gpu.Buffer.of(party.decorations()),
    lanterns: gpu.Buffer.of(party.lanterns()),
    buildings: lamps.buildings_in(town),
  }
}

pub fn Scene.draw(self, canvas: HTMLCanvasElement, world: World) {
  var frame = Frame(canvas)
  camera = world.camera
  (width, height) = layer_size(frame, camera)
  light = Light(world.now(), world.dusk, camera.in_sight().size.x / F32(width), camera.zoom)
  throng = Throng(world.summer.evening.people, world.now())

  shadows = frame.render_to_texture(width, height, transparent, format: :r8, (edit pass) => {
    pass.camera = camera.in_sight()
    props.draw_shadows(edit pass, @props, light)
  })

  lamplight = frame.render_to_texture(
    width.ceil_div(2),
    height.ceil_div(2),
    transparent,
    (edit pass) => {
      pass.camera = camera.in_sight()
      if light.lamps() > 0 { @draw_lamplight(edit pass, world, throng, light) }
    },
  )

  city = frame.render_to_texture(width, height, transparent, (edit pass) => {
    pass.camera = camera.in_sight()
    @draw_ground_level(edit pass, world, throng, light)
    cast_shadows(edit pass, shadows, light)
    @draw_above_ground(edit pass, world, throng, light)
  })

  frame.render_to_screen(black, (edit pass) => pass.fill(pixel => {
    uv = camera.turn(pixel.uv)
    light.shine_on(pixel.sample(city, uv).rgb(), pixel.sample(lamplight, uv).rgb()) * vignette(uv)
  }))
}

// Layers are drawn with the river running across them, and only the last pass turns them upright.
fn layer_size(frame: Frame, camera: Camera) -> (Extent, Extent) {
  if camera.is_upright() { (frame.height, frame.width) } else { (frame.width, frame.height) }
}

fn Scene.draw_ground_level(
  self,
  edit pass: RenderPass,
  world: World,
  throng: Throng,
  light: Light,
) {
  day = world.summer.evening.day()
  pass.fill(pixel => ground.color_at(pixel.position_2d(), @flow, day, light))
  channels.draw(edit pass, world.levels, day, light)
  trails.draw(edit pass, throng.ribbons, light)
  people.draw(edit pass, throng.in_water, light)
  shapes.draw(edit pass, @paving, light)
}

fn cast_shadows(edit pass: RenderPass, shadows: Texture, light: Light) {
  pass.fill_with_alpha(:multiply, pixel => {
    white.mix(shade, pixel.sample(shadows, pixel.uv).r * (0.3 + 0.7 * light.sunshine())).opaque()
  })
}

fn Scene.draw_above_ground(
  self,
  edit pass: RenderPass,
  world: World,
  throng: Throng,
  light: Light,
) {
  built = world.summer.works
  props.draw(edit pass, @props, light)

  // This goes under the people and the works, so that it hides neither.
  if world.summer.evening.day().has_party() { shapes.draw(edit pass, @decorations, light) }
  shapes.draw(edit pass, gpu.Buffer.of(fixtures.underfoot(world)), light)
  people.draw(edit pass, throng.on_streets, light)
  shapes.draw(edit pass, gpu.Buffer.of(fixtures.footpaths(built, throng.footpaths_in_use)), light)
  people.draw(edit pass, throng.on_footpaths, light)
  shapes.draw(edit pass, gpu.Buffer.of(sights.all(light)), light)

  marks = fixtures.signals(world.summer, light)
    + cues.all(world)
    + fireworks.sparks(world.playback.fireworks_seconds())
  shapes.draw(edit pass, gpu.Buffer.of(marks.map(mark => mark.glowing(light))), light)
}

fn Scene.draw_lamplight(self, edit pass: RenderPass, world: World, throng: Throng, light: Light) {
  glows = lamps.lit_windows(@buildings, world.summer.evening.people)
    + sights.firelight(light)
    + lamps.on_works(world.summer.works)
    + throng.in_water.map(swimmer => shapes.glow(swimmer.at, 26, swimmer.bag.with_alpha(0.5)))
  shapes.draw(edit pass, @street_lamps, light, blend: :add)
  if world.summer.evening.day().has_party() {
    shapes.draw(edit pass, @lanterns, light, blend: :add)
  }

  shapes.draw(edit pass, gpu.Buffer.of(glows), light, blend: :add)
}

fn vignette(uv: Vec2) -> F32 { 1.03 - (uv - 0.5).length_squared() * 0.5 }
