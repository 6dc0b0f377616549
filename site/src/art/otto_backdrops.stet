import ./scenery { Cloud, Sky, Specks, WallClock }

pub view Station() {
  <Sky top="#27356b" bottom="#c98a78"/>
  <Specks/>
  for x in 0..960 by 240 {
    <g transform="translate({x} 0)">
      <path d="M0 340V0H240V340H230V170a110 110 0 0 0-220 0V340z" fill="#35284f"/>
      <path
        d="M10 170H230M120 170V60M120 170L42 92M120 170L198 92M70 170a50 50 0 0 1 100 0"
        fill="none"
        stroke="#35284f"
        stroke-width="4"
      />
      <circle cy="200" r="30" fill="#ffd98a" opacity=".2"/>
      <circle cy="200" r="11" fill="#ffd98a"/>
    </g>
  }
  <path d="M0 290H960" stroke="#4d3560" stroke-width="64" stroke-dasharray="150 10"/>
  <path d="M12 280H960" stroke="#ffd98a" stroke-width="20" stroke-dasharray="18 14" opacity=".6"/>
  <WallClock x={480} y={88} size={1.1}/>
  for puff in 0..6 { <Cloud x={60 + puff * 170} y={352} size={1.1}/> }
}

pub view Seabed() {
  <Sky top="#2f9fb0" bottom="#173a68"/>
  for x in 60..960 by 190 {
    <path d="M{x} 0h60l70 340h-170z" fill="#d8fff4" opacity=".07"/>
  }
  <path
    d="M300 130L480 56L660 130zM300 136h360v14H300zM280 322h400v18H280z"
    fill="#17456b"
    opacity=".7"
  />
  <path d="M318 236H650" stroke="#17456b" stroke-width="172" stroke-dasharray="24 36" opacity=".7"/>
  for weed in 0..13 {
    <path
      d="M{20 + weed * 77} {350 + weed * 31 % 70} q-18-24 0-48t0-48t0-48"
      fill="none"
      stroke="#2c8a78"
      stroke-width="9"
      stroke-linecap="round"
    />
  }
  for juror in 0..12 {
    <g transform="translate({110 + juror % 3 * 56 + juror / 6 * 610} {76 + juror % 6 * 15})">
      <g class="drift">
        <path d="M-20 0q18-15 34-2l10-7v18l-10-7q-16 13-34-2z" fill="#c4e6ec" opacity=".8"/>
        <circle cx="-11" cy="-1" r="1.6" fill="#173a68"/>
      </g>
    </g>
  }
  <g class="bob"><Specks size={2.6} opacity={0.2}/></g>
}

pub view Snow() {
  <Sky top="#141c4a" bottom="#4a6fa8"/>
  <g class="drift" fill="none" stroke-linecap="round">
    for width in [24, 54, 90] {
      <path
        d="M-20 150Q160 30 360 110T720 90T1000 60"
        stroke="#6ff0b8"
        stroke-width={width}
        opacity=".13"
      />
      <path
        d="M100 50Q360 190 620 130T1000 150"
        stroke="#c58cf0"
        stroke-width={width}
        opacity=".09"
      />
    }
  </g>
  <path d="M0 270V230l110-50l130 60l120-30l120 44l170-60l130 40l90-54l90 50v40z" fill="#7d98c8"/>
  <path d="M0 340V264q480-20 960 0v76z" fill="#b4cdea"/>
  <path
    d="M120 330l90-24l60 8l70-26M640 336l50-30l90 6l40-24"
    fill="none"
    stroke="#e9f4ff"
    stroke-width="2"
  />
  <circle cx="480" cy="244" r="36" fill="#ffd98a" opacity=".25"/>
  <path d="M460 258v-24l20-16l20 16v24z" fill="#35284f"/>
  <path d="M475 240h10v18h-10z" fill="#ffd98a"/>
  <g class="bob"><Specks size={1.6}/></g>
}

pub view Cake() {
  <Sky top="#4d2c6b" bottom="#d9809c"/>
  <Specks/>
  for tier in 0..3 {
    (x, y, scallops) = (330 - tier * 120, 120 + tier * 72, 10 + tier * 8)
    icing = "a15 15 0 0 1-30 0".repeat(scallops)
    <rect x={x} y={y} width={scallops * 30} height="80" fill="#9c5670"/>
    <path d="M{x} {y} h{scallops * 30} v12 {icing} z" fill="#f0c4cf"/>
    for candle in 0..scallops {
      <path
        d="M{x + 15 + candle * 30} {y} v-22"
        stroke="hsl({candle * 70} 55% 76%)"
        stroke-width="4"
      />
      <ellipse cx={x + 15 + candle * 30} cy={y - 29} rx="3" ry="6" fill="#ffd95c"/>
    }
  }
  <Cloud x={190} y={150}/>
  <Cloud x={780} y={130} size={1.2}/>
}
