import ./scenery { Cloud, Sky, Specks, WallClock, Waves }

pub view Office() {
  <Sky top="#2f5663" bottom="#79a69a"/>
  for depth in 0..6 {
    <rect
      x={250 + depth * 40}
      y={50 + depth * 42}
      width={460 - depth * 80}
      height="300"
      rx="6"
      fill="#16303f"
      opacity=".22"
    />
  }
  <rect x="464" y="284" width="32" height="56" fill="#ffe9a3"/>
  for x in [90, 740] {
    <path d="M{x} 80h130v170h-130z" fill="#b7dcd0" opacity=".45"/>
    <path d="M{x + 65} 80v170" stroke="#2f5663" stroke-width="130" stroke-dasharray="5 12"/>
  }
  <WallClock x={480} y={96} size={1.1}/>
  <WallClock x={300} y={120} size={0.5}/>
  <WallClock x={668} y={150} size={0.6}/>
  for sheet in 0..9 {
    <g transform="translate({70 + sheet * 101} {60 + sheet * 67 % 170}) rotate({sheet * 47})">
      <path
        class="bob"
        d="M0 0h22v28h-22zm5 8h12m-12 6h12m-12 6h8"
        fill="#f4ecdc"
        stroke="#79a69a"
        opacity=".8"
      />
    </g>
  }
}

pub view Flood() {
  <Sky top="#3a3a85" bottom="#f0a08c"/>
  <Specks opacity={0.4}/>
  <Cloud x={240} y={100}/>
  <Cloud x={760} y={90} size={0.7}/>
  for house in 0..10 {
    <g transform="translate({house * 100} {150 + house * 37 % 60}) rotate({house * 5 % 13 - 6})">
      <path d="M0 200V0L42-42L84 0V200zM58-20v-24h12v34z" fill="#4b3a78"/>
      <path d="M16 10h16v22h-16zM52 10h16v22h-16zM16 52h16v22h-16z" fill="#ffd98a" opacity=".75"/>
    </g>
  }
  <Waves y={240} color="#4f9cc0"/>
  <g transform="translate(30 0)"><Waves y={272} color="#3878a8"/></g>
  <Waves y={304} color="#285888"/>
}

pub view Pencils() {
  <Sky top="#245450" bottom="#c9d98f"/>
  for tree in 0..17 {
    <g opacity=".25"><Pencil x={tree * 59} y={110 + tree * 43 % 90} hue={160}/></g>
  }
  for tree in 0..9 {
    <Pencil x={48 + tree * 108} y={36 + tree * 59 % 90} hue={tree * 47}/>
  }
  <rect width="960" height="340" fill="#245450" opacity=".3"/>

  loops = "c50-50-20-60 10-10q14 14 30 10".repeat(24)

  <path d="M0 340V316q240-40 480-6t480-10v40z" fill="#3c7355"/>
  <path d="M0 334 {loops}" fill="none" stroke="#8cc47c" stroke-width="2"/>
  <g class="bob"><Specks size={1.3} opacity={0.5}/></g>
}

view Pencil(x: Int, y: Int, hue: Int) {
  <g transform="translate({x} {y}) rotate({x % 7 - 3})">
    <path d="M-18 52L0 0L18 52z" fill="#efd3a4"/>
    <path
      d="M-18 340V52q6-8 12 0q6-8 12 0q6-8 12 0V340zM-6 17L0 0L6 17z"
      fill="hsl({hue} 45% 50%)"
    />
    <path d="M6 52h12V340H6z" opacity=".18"/>
  </g>
}

pub view Bridge() {
  <Sky top="#5a4a9c" bottom="#ffc48c"/>
  <circle cx="760" cy="250" r="130" fill="#ffe9b0" opacity=".3"/>
  <circle cx="760" cy="250" r="84" fill="#ffe9b0" opacity=".7"/>
  <g fill="none" stroke="#7d3558">
    <HalfSpan/>
  </g>
  <g
    fill="none"
    stroke="#fff"
    stroke-dasharray="3 9"
    opacity=".35"
    transform="translate(960 0) scale(-1 1)"
  >
    <HalfSpan/>
  </g>
  for bank in 0..7 {
    <Cloud x={bank * 160} y={346 + bank % 2 * 14} size={1.7}/>
  }
  <Cloud x={520} y={110} size={0.8}/>
}

view HalfSpan() {
  <path d="M0 230H480M250 340V56M274 340V56M250 80h24M250 130h24M250 180h24" stroke-width="9"/>
  <path d="M44 215Q190 200 262 60Q334 200 480 215" stroke-width="4"/>
  <path
    d="M110 230v-28M160 230v-52M210 230v-92M314 230v-92M364 230v-52M414 230v-28"
    stroke-width="2"
  />
}
