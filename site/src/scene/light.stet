// The evening's light, which everything is drawn by.
import shading { Rgb, Vec2, direction, mix, rgb, saturate, smoothstep }

// `ticks` drives all that drifts or sways. `dusk` runs from 0 at five o'clock to 1 at nightfall,
// and `pixel` is how much of the map one pixel covers.
pub data Light { ticks: F32, dusk: F32, pixel: F32, zoom: F32, sky: Rgb }

pub fn Light.new(ticks: F32, dusk: F32, pixel: F32, zoom: F32) -> Light {
  sky = rgb(1.04, 1, 0.93)
    .mix(rgb(1.1, 0.88, 0.68), smoothstep(0.15, 0.5, dusk))
    .mix(rgb(0.66, 0.44, 0.52), smoothstep(0.5, 0.75, dusk))
    .mix(rgb(0.085, 0.11, 0.27), smoothstep(0.68, 1, dusk))
  Light { ticks, dusk, pixel, zoom, sky }
}

// How far the lamps have come on, from 0 to 1.
pub fn Light.lamps(self) -> F32 { smoothstep(0.62, 0.92, @dusk) }

pub fn Light.sunshine(self) -> F32 { smoothstep(0.85, 0.6, @dusk) }

// The shadow of something one unit tall. It lengthens and swings round as the sun goes down.
pub fn Light.shadow(self) -> Vec2 { direction(mix(0.85, 0.35, @dusk)) * mix(1, 2.6, @dusk) }

// The color to paint something so that it shines as `color`, however dark the sky is.
pub fn Light.glowing(self, color: Rgb) -> Rgb { color / @sky }

// How much of a pixel a shape covers, given how far outside its edge the pixel is.
pub fn Light.cover(self, distance: F32) -> F32 { saturate(0.5 - distance / @pixel) }
