// Ripples, drawn around the origin.
import ../noise { Noise }
import ./ripple_shape { ring, ring_count, ring_width, ripple_color }

// Rings that spread out once and fade. A sudden noise sends them faster and closer together.
pub view Ripples(noise: Noise, reach: F64, delay: Duration) {
  <g class="ripples" stroke={ripple_color(noise.depth)} stroke-width={ring_width(noise.depth)}>
    for i in 0..ring_count(noise.depth) {
      <path
        d={ring(reach, noise.suddenness)}
        style.animation-duration="{2400 - 280 * noise.suddenness}ms"
        style.animation-delay="{delay.ms() + i * (70 + 45 * noise.depth)}ms"
      />
    }
  </g>
}

// The same noise, standing still.
pub view Halo(noise: Noise, radius: F64) {
  <g class="halo" stroke={ripple_color(noise.depth)} stroke-width={ring_width(noise.depth) * 0.6}>
    <path d={ring(radius, noise.suddenness)}/>
    <path d={ring(radius + 7.0 + 2.5 * F64(noise.depth), noise.suddenness)} opacity="0.4"/>
  </g>
}

// A small picture of a noise, to go beside words. It's smaller the further off the noise is.
pub view Glyph(noise: Noise) {
  radius = 14.0 - 1.8 * F64(noise.distance)

  <svg class="glyph" viewBox="-16 -16 32 32" aria-hidden="true">
    <path
      d={ring(radius, noise.suddenness)}
      stroke={ripple_color(noise.depth)}
      stroke-width={1.2 + 0.45 * F64(noise.depth)}
    />
    <circle r="2" fill={ripple_color(noise.depth)}/>
  </svg>
}
