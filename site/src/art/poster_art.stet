// The picture on the first screen: a sleeping head, with a theater in it.
import ./costume_art { Costumed }
import ./people_art { Stagehand }
import ./prop_art { PropArt }
import ./scenery { Specks }

pub view Poster() {
  <svg
    viewBox="0 0 600 460"
    role="img"
    aria-label="A sleeping head with a stage inside it, where a teapot is playing the boss"
  >
    <g transform="scale(.62 .9)"><Specks opacity={0.6}/></g>
    <SleepingFace/>
    <LittleStage/>
    <CrewAtWork/>
  </svg>
}

view SleepingFace() {
  <g class="inked">
    <path d="M36 296Q300 262 564 296q-18 76 6 154Q300 466 30 450q24-78 6-154z" fill="#cfc6ee"/>
    <path
      d="M62 318q24 6 44 22M58 430q24-6 46-20M538 318q-24 6-44 22M542 430q-24-6-46-20"
      fill="none"
      stroke="#a79bd8"
      stroke-width="3"
    />
    for angle in -90..=90 by 20 {
      <circle cx="300" cy="56" r="38" fill="#5a3f8a" transform="rotate({angle} 300 212)"/>
    }
    for x in [132, 468] { <circle cx={x} cy="284" r="24" fill="#e3a882"/> }
    <path d="M134 212a166 166 0 0 1 332 0v62a166 156 0 0 1-332 0z" fill="#efbb96"/>
    <path d="M190 346h12M398 346h12" stroke="#ee5f4f" stroke-width="34" opacity=".25"/>
    <path
      d="M196 304q34 30 68 0M336 304q34 30 68 0M286 350q14 12 28 0M272 384q28 18 56 0"
      fill="none"
      stroke-width="5"
    />
    <path
      d="M208 314l-7 10M230 320v12M252 314l7 10M348 314l-7 10M370 320v12M392 314l7 10"
      stroke-width="3"
    />
  </g>
}

view LittleStage() {
  arch = "M158 262V212a142 142 0 0 1 284 0v50z"

  <path d={arch} fill="#232a5c"/>
  <path d="M158 236h284v26H158z" fill="#6b4640"/>
  <path d="M292 72h16l84 178H232z" fill="#fff6d8" opacity=".2"/>
  for side in ["", "translate(600 0) scale(-1 1)"] {
    <g transform={side}>
      <path d="M300 70Q262 150 180 190q10 36 8 72h-30V212A142 142 0 0 1 300 70z" fill="#a12c4b"/>
      <path
        d="M274 76Q240 140 172 188v72M232 92q-20 56-64 90"
        fill="none"
        stroke="#751f40"
        stroke-width="5"
      />
    </g>
  }
  <g transform="translate(316 250) scale(1.2)"><Costumed prop={:teapot} part={:judge}/></g>
  <g transform="translate(228 254)"><Stagehand is_pushing={true}/></g>
  <path d={arch} fill="none" stroke="#d9a441" stroke-width="10" stroke-linejoin="round"/>
  <path
    d={arch}
    fill="none"
    stroke="#fff6c9"
    stroke-width="6"
    stroke-linecap="round"
    stroke-dasharray="0 20"
  />
}

view CrewAtWork() {
  <g class="bob">
    <path d="M534 20V130" stroke="#e6b866" stroke-width="2"/>
    <g transform="translate(534 224)"><PropArt prop={:moon}/></g>
    <g transform="translate(556 134) scale(-1 1)"><Stagehand is_pushing={true}/></g>
  </g>
  <g transform="translate(112 404) rotate(6) scale(.8)"><PropArt prop={:lighthouse}/></g>
  <g transform="translate(76 404)"><Stagehand is_pushing={true}/></g>
  <g transform="translate(500 400) rotate(-8) scale(.65)"><PropArt prop={:suitcase}/></g>
  <path
    class="bob"
    d="M74 170h14l-14 16h14M48 122h20l-20 24h20M62 58h28l-28 34h28"
    fill="none"
    stroke="#f5c95c"
    stroke-width="4"
    stroke-linecap="round"
    stroke-linejoin="round"
  />
}
