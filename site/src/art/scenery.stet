// Pieces that several backdrops share. A backdrop is 960 by 340 units.

// The gradient has a fixed id, since only one backdrop hangs at a time.
pub view Sky(top: Literal, bottom: Literal) {
  <linearGradient id="sky" x2="0" y2="1">
    <stop stop-color={top}/>
    <stop offset="1" stop-color={bottom}/>
  </linearGradient>
  <rect width="960" height="340" fill="url(#sky)"/>
}

// Stars, snow or bubbles. Squaring the count scatters them the same way every time.
pub view Specks(size: F64 = 1.0, opacity: F64 = 0.8) {
  <g fill="#fff8e0" opacity={opacity}>
    for n in 1..60 {
      <circle
        cx={(n * n * 37 + n * 211) % 960}
        cy={(n * n * 53 + n * 97) % 331}
        r={size * F64(2 + n % 3) / 2.0}
      />
    }
  </g>
}

pub view Cloud(x: Int, y: Int, size: F64 = 1.0) {
  <g transform="translate({x} {y}) scale({size})">
    <path
      class="drift"
      d="M-60 0a18 18 0 0 1 8-34a30 30 0 0 1 54-14a24 24 0 0 1 40 12a18 18 0 0 1 14 36z"
      fill="#fff"
      opacity=".45"
    />
  </g>
}

// A clock that has stopped at five to nine.
pub view WallClock(x: Int, y: Int, size: F64 = 1.0) {
  <g transform="translate({x} {y}) scale({size})" stroke="#3b2f55">
    <circle r="36" fill="#f4ecdc" stroke-width="5"/>
    <circle r="28" fill="none" stroke-width="5" stroke-dasharray="2 12.66"/>
    <path d="M-17 1L0 0L-12-21" fill="none" stroke-width="3" stroke-linecap="round"/>
  </g>
}

pub view Waves(y: Int, color: Literal) {
  crests = "q30 26 60 0".repeat(18)

  <path class="drift" d="M-60 {y} {crests} V340H-60z" fill={color} opacity=".75"/>
}
