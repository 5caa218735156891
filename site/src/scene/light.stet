// The evening's light, which everything is drawn by.
import shading { Rgb, Vec2, direction, mix, rgb, saturate, gray, smoothstep }

// `ticks` drives all that drifts or sways. `dusk` runs from 0 at six o'clock to 1 at nightfall,
// and `pixel` is how much of the map one pixel covers.
pub data Light { ticks: F32, dusk: F32, pixel: F32, zoom: F32, sky: Rgb }

pub fn Light.new(ticks: F32, dusk: F32, pixel: F32, zoom: F32) -> Light {
  sky = rgb(1.06, 1.04, 0.98)
    .mix(rgb(1.26, 1.02, 0.76), smoothstep(0.2, 0.58, dusk))
    .mix(rgb(0.95, 0.62, 0.8), smoothstep(0.6, 0.78, dusk))
    .mix(rgb(0.06, 0.085, 0.25), smoothstep(0.7, 0.92, dusk))
  Light { ticks, dusk, pixel, zoom, sky }
}

// How far the lamps have come on, from 0 to 1.
pub fn Light.lamps(self) -> F32 { smoothstep(0.68, 0.9, @dusk) }

pub fn Light.sunshine(self) -> F32 { smoothstep(0.85, 0.6, @dusk) }

// The shadow of something one unit tall. It lengthens and swings round as the sun goes down.
pub fn Light.shadow(self) -> Vec2 { direction(mix(0.85, 0.35, @dusk)) * mix(1, 2.6, @dusk) }

// The color to paint something so that it shines as `color`, however dark the sky is.
pub fn Light.glowing(self, color: Rgb) -> Rgb { color / @sky }

// Glowing paint is brighter than white, and a lamp mustn't multiply that. A little lamplight
// hangs in the air, so that it shows over dark water.
pub fn Light.shine_on(self, paint: Rgb, lamplight: Rgb) -> Rgb {
  paint * @sky + (paint.min(gray(0.7)) + 0.04) * lamplight * @lamps()
}

// How much of a pixel a shape covers, given how far outside its edge the pixel is.
pub fn Light.cover(self, distance: F32) -> F32 { saturate(0.5 - distance / @pixel) }
