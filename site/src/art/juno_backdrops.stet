import ./scenery { Cloud, Sky, Specks, WallClock }

pub view Classroom() {
  <Sky top="#6b4f6b" bottom="#c9a070"/>
  <g transform="rotate(-2 480 160)">
    <rect
      x="220"
      y="58"
      width="520"
      height="200"
      rx="4"
      fill="#27493f"
      stroke="#96573f"
      stroke-width="10"
    />
    <text
      x="480"
      y="150"
      text-anchor="middle"
      font-size="78"
      font-style="italic"
      font-family="Georgia, serif"
      fill="#e9f0e0"
      opacity=".85"
    >
      "Well?"
    </text>
    for tally in 0..10 {
      <path
        d="M{246 + tally * 48} 200v26m8-26v26m8-26v26m8-26v26m-29-5l34-16"
        stroke="#e9f0e0"
        stroke-width="2"
        opacity=".35"
      />
    }
  </g>
  <WallClock x={820} y={110}/>
  <path
    d="M100 170v-50a40 40 0 0 1 80 0v50zM120 170V86M140 170V30M160 170V86M180 130l26 10v36l-26-8"
    fill="none"
    stroke="#efd3a4"
    stroke-width="3"
  />
  for x in 30..960 by 116 {
    <path d="M{x} 296h84v9h-8v35h-6v-26h-56v26h-6v-35h-8z" fill="#7d5648"/>
  }
}

pub view Circus() {
  <Sky top="#3d2560" bottom="#6b3f80"/>
  for x in -900..1900 by 200 {
    <path d="M480-60L{x} 340h100z" fill="#f0c48c" opacity=".25"/>
  }
  <path
    d="M110 340V130h-24h48M850 340V130h-24h48M110 130Q480 170 850 130"
    fill="none"
    stroke="#e9d5c0"
    stroke-width="3"
    opacity=".7"
  />
  for flag in 0..24 {
    along = flag % 12
    <path
      d="M{flag * 40 + 6} {40 + along * (11 - along) * 3 / 2} h28l-14 26z"
      fill="hsl({flag * 67} 65% 66%)"
    />
  }
  for seat in 0..64 {
    (x, y) = (seat * 15 + 6, 272 + seat % 2 * 24)
    <circle cx={x} cy={y} r="14" fill="#2c1b48"/>
    <path d="M{x - 6} {y - 2} h3m6 0h3" stroke="#ffe9a3" stroke-width="3"/>
  }
  <path d="M0 324H960" stroke="#c9b49c" stroke-width="34"/>
  <path d="M0 324H960" stroke="#4a6fa8" stroke-width="34" stroke-dasharray="48"/>
}

pub view Sawdust() {
  <Sky top="#8c4070" bottom="#ffb870"/>
  <circle cx="480" cy="190" r="132" fill="#ffe9b0" opacity=".45"/>
  <g transform="translate(480 190)" fill="none" stroke="#8c4658">
    <g class="spin">
      <circle r="132" stroke-width="4"/>
      <circle r="116" stroke-width="4"/>
      <circle r="124" stroke-width="16" stroke-dasharray="3 13.23"/>
      <path d="M-116 0H116M0-116V116M-82-82L82 82M82-82L-82 82" stroke-width="3"/>
    </g>
    <path d="M-70 150L0 0L70 150" stroke-width="9" stroke-linejoin="round"/>
  </g>
  <Cloud x={190} y={120} size={0.8}/>
  <Cloud x={790} y={140}/>
  <path d="M0 340V240q130-70 300 20t360 0t300-10v90z" fill="#c9805c"/>
  <path d="M0 340V300q240-60 480-6t480-20v66z" fill="#e0a56c"/>
  <path
    d="M250 336Q520 320 470 300T640 272"
    fill="none"
    stroke="#8c4658"
    stroke-width="4"
    stroke-linecap="round"
    stroke-dasharray="1 14"
  />
}

pub view Space() {
  <Sky top="#0e0c30" bottom="#43287a"/>
  <Specks size={1.1}/>
  <g transform="translate(740 126) rotate(-18)">
    <circle r="56" fill="#c9789c"/>
    <path d="M-50-22H50M-55 0H55" stroke="#e9a5b0" stroke-width="8" stroke-linecap="round"/>
    <path d="M-56-14C-170 40 170 40 56-14" fill="none" stroke="#ffd98a" stroke-width="7"/>
  </g>
  <g transform="translate(220 110)">
    <g class="spin">
      <circle r="32" fill="#4f8fd0"/>
      <path d="M-22-18q16-12 22 0t-8 16t-6 16q-16-14-8-32zM10 4q18-8 16 6t-16 14z" fill="#72b99e"/>
    </g>
  </g>
  <path class="drift" d="M420 70l120 34a6 6 0 1 1-4 11z" fill="#fff8e0" opacity=".6"/>
  <path d="M0 340V320q480-90 960 0v20z" fill="#7a70a8"/>
  for crater in 0..7 {
    <ellipse cx={150 + crater * 110} cy={312 + crater % 2 * 14} rx="26" ry="6" fill="#5d5490"/>
  }
}
