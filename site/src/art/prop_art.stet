// The props. Each stands on the origin, and fits in about 110 by 100 units whatever its real size.
import ../rules/props { Prop }

// A prop in a picture of its own, for use outside the stage.
pub view PropIcon(prop: Prop) {
  <svg class="prop-icon" viewBox="-60 -108 120 114" aria-hidden="true"><PropArt prop={prop}/></svg>
}

pub view PropArt(prop: Prop) {
  <g class="inked" data-art={prop.name}>
    match prop {
      :bicycle => <Bicycle/>
      :candle => <Candle/>
      :drum => <Drum/>
      :lighthouse => <Lighthouse/>
      :moon => <Moon/>
      :overcoat => <Overcoat/>
      :radio => <Radio/>
      :rowboat => <Rowboat/>
      :suitcase => <Suitcase/>
      :teapot => <Teapot/>
      :trumpet => <Trumpet/>
      :wardrobe => <Wardrobe/>
    }
  </g>
}

view Bicycle() {
  for x in [-34, 34] {
    <g transform="translate({x} -23)">
      <circle r="22" fill="#4b4468"/>
      <circle r="17" fill="#e9e2f2" stroke-width="1"/>
      <path d="M-17 0H17M0-17V17M-12-12L12 12M12-12L-12 12" stroke-width=".7"/>
    </g>
  }

  frame = "M-34-23L-17-50H24L-5-23ZM-5-23L-20-57M34-23L21-64"

  <path d={frame} fill="none" stroke-width="7"/>
  <path d={frame} fill="none" stroke="#ee5f4f" stroke-width="4"/>
  <path d="M21-64q-2-7-12-5" fill="none" stroke="#e9e2f2" stroke-width="3.5"/>
  <path d="M-30-63q12-2 19 3q-8 5-18 2z" fill="#a8683f"/>
  <path d="M27-63h20l-3 14h-14z" fill="#e6b866"/>
  <circle cx="-5" cy="-23" r="5" fill="#f5c95c"/>
}

view Candle() {
  <circle cy="-86" r="20" fill="#ffe08a" opacity=".25" stroke="none"/>
  <circle cx="27" cy="-14" r="7" fill="none" stroke="#d9a441" stroke-width="4"/>
  <path d="M-13-10V-68q13-6 26 0V-10z" fill="#fbf0d8"/>
  <path d="M-13-68q13-6 26 0v14q-4 6-6-2q-3-7-6 4q-4 5-6-5q-4-4-8 0z" fill="#fff" stroke-width="1"/>
  <path d="M0-102q14 17 5 26q-5 3-10 0q-8-9 5-26z" fill="#ffb43e"/>
  <path d="M0-89q6 9 0 13q-6-4 0-13z" fill="#fff6c9" stroke="none"/>
  <path d="M0-76v5M-25-11h50q-3 11-14 11h-22q-11 0-14-11z" fill="#d9a441"/>
}

view Drum() {
  <path d="M-22-12L-33-1M22-12L33-1" stroke="#cfc8dd" stroke-width="5"/>
  <path d="M22-76L42-93" stroke="#e6b866" stroke-width="4"/>
  <circle cx="44" cy="-95" r="7" fill="#fbf0d8"/>
  <circle cy="-46" r="43" fill="#d8474f"/>
  <circle cy="-46" r="33" fill="#fbf0d8"/>
  for angle in 0..360 by 45 {
    <rect
      x="-2.5"
      y="-91"
      width="5"
      height="13"
      rx="2"
      fill="#f5c95c"
      stroke-width="1"
      transform="rotate({angle} 0 -46)"
    />
  }
  <circle cy="-46" r="25" fill="none" stroke="#5a8fd0" stroke-width="3" stroke-dasharray="1 6"/>
}

view Lighthouse() {
  <path d="M0-83L-50-97v26zM0-83L50-97v26z" fill="#ffe9a3" opacity=".35" stroke="none"/>
  <path d="M-21-4L-12-74h24L21-4z" fill="#fbf0d8"/>
  <path d="M-13.5-62h27l1.8 14h-30.6zM-17.1-34h34.2l1.8 14h-37.8z" fill="#d8474f"/>
  <path d="M-9-90h18v14h-18zM0-90v14" fill="#ffd95c"/>
  <path d="M-13-90L0-102L13-90zM-17-77h34v4h-34z" fill="#d8474f"/>
  <path d="M-4-5v-9q4-5 8 0v9z" fill="#4b4468"/>
  <path d="M-30 0q2-11 13-8q8 4 17 3q12 0 17-4q11-1 13 9z" fill="#8a86a8"/>
}

view Moon() {
  <path d="M-22 0l8-14h28l8 14z" fill="#a8683f"/>
  <circle cy="-53" r="45" fill="#fbeeb5"/>
  <g fill="#e6cf85" stroke="none">
    <path d="M19-92A44 44 0 1 1-33-24A47 47 0 0 0 19-92z"/>
    <circle cx="-20" cy="-76" r="8"/>
    <circle cx="-30" cy="-46" r="5"/>
    <circle cx="8" cy="-84" r="4"/>
    <circle cx="-8" cy="-30" r="3"/>
    <circle cx="14" cy="-54" r="6"/>
  </g>
}

view Overcoat() {
  <path d="M0-100V-8M-16-1L0-9L16-1" fill="none" stroke="#b9794b" stroke-width="4"/>
  <path d="M-18-86q-10 4-12 50h10zM18-86q10 4 12 50h-10z" fill="#3f7f6c"/>
  <path d="M-18-86L0-91L18-86L23-15H-23z" fill="#4f9a82"/>
  <path d="M-8-93h16L0-68z" fill="#2f4f4c"/>
  <path d="M-8-93l-8 10l6 3l-3 4L0-64zM8-93l8 10l-6 3l3 4L0-64z" fill="#72b99e"/>
  <path d="M0-64V-15M-17-36h9M8-36h9" fill="none"/>
  for y in [-56, -45, -26] {
    <circle cx="4" cy={y} r="2" fill="#f5c95c" stroke-width="1"/>
  }
}

view Radio() {
  <path d="M24-66L42-98" stroke="#cfc8dd" stroke-width="2.5"/>
  <circle cx="42" cy="-98" r="3" fill="#ee5f4f"/>
  <path d="M-32 0v-6h12v6zM20 0v-6h12v6z" fill="#a8683f"/>
  <rect x="-44" y="-67" width="88" height="62" rx="9" fill="#e58a4e"/>
  <rect x="-36" y="-59" width="72" height="14" rx="4" fill="#fbf0d8"/>
  <path d="M-28-52h56" stroke-dasharray="1 6"/>
  <path d="M12-58v12" stroke="#d8474f" stroke-width="3"/>
  <rect x="-36" y="-39" width="44" height="26" rx="4" fill="#f3d29a"/>
  <path d="M-30-32h32M-30-26h32M-30-20h32" stroke-width="1.2"/>
  <circle cx="25" cy="-26" r="10" fill="#fbf0d8"/>
  <path d="M25-26l4-6"/>
}

view Rowboat() {
  <path d="M-6-30L-34-58" stroke="#e6b866" stroke-width="3"/>
  <path d="M-29-57l-11-11l-6 6l12 10z" fill="#e6b866"/>
  <path d="M-52-38Q0-28 54-46Q48-6 28 0H-38Q-50-10-52-38z" fill="#4f8fd0"/>
  <path d="M-52-38Q0-28 54-46l-1.5 8Q0-21-51-31z" fill="#fbf0d8"/>
  <path d="M-48-20Q0-12 48-24M-44-10Q0-4 41-12" fill="none" stroke-width=".8"/>
  <circle cx="33" cy="-22" r="6" fill="none" stroke="#fbf0d8" stroke-width="4"/>
  <circle
    cx="33"
    cy="-22"
    r="6"
    fill="none"
    stroke="#d8474f"
    stroke-width="4"
    stroke-dasharray="1 8.4"
  />
}

view Suitcase() {
  <path d="M-14-64v-8q0-5 5-5h18q5 0 5 5v8" fill="none" stroke="#8a5236" stroke-width="6"/>
  <rect x="-46" y="-65" width="92" height="64" rx="7" fill="#c58a52"/>
  <path d="M-33-65h8v64h-8zM25-65h8v64h-8z" fill="#8a5236"/>
  <path d="M-35-50h12v8h-12zM23-50h12v8h-12z" fill="#f5c95c"/>
  <circle cx="-11" cy="-16" r="8" fill="#7cc7c0" stroke-width="1"/>
  <path d="M3-22l17 3l-2 11l-17-3z" fill="#f2a0a8" stroke-width="1"/>
}

view Teapot() {
  <path d="M30-52q26-6 22 16q-3 16-22 18" fill="none" stroke-width="10"/>
  <path d="M30-52q26-6 22 16q-3 16-22 18" fill="none" stroke="#8fd0e0" stroke-width="6"/>
  <path d="M-30-16q-16-4-19-24q-1-12-8-17q14-4 17 10q2 8 9 6z" fill="#8fd0e0"/>
  <path d="M-20 0l3-8h34l3 8z" fill="#4f8fd0"/>
  <ellipse cy="-36" rx="37" ry="32" fill="#b5e4ec"/>
  <path d="M-19-64q19-17 38 0z" fill="#4f8fd0"/>
  <circle cy="-77" r="5" fill="#f5c95c"/>
  <path
    d="M-28-21q28 17 56 0"
    fill="none"
    stroke="#4f8fd0"
    stroke-width="4"
    stroke-dasharray="0 8"
  />
  <path d="M-28-42q2-10 10-14" fill="none" stroke="#fff" stroke-width="3"/>
}

view Trumpet() {
  tubing = "M-50-34H24M-22-34q-14 0-14 14t14 14H8q14 0 14-13t-14-13"

  <path d={tubing} fill="none" stroke-width="10"/>
  <path d={tubing} fill="none" stroke="#f5c95c" stroke-width="6"/>
  for x in [-18, -7, 4] {
    <path d="M{x} -14v-30h6v30zm3-30v-7m-4 0h8" fill="#d9a441"/>
  }
  <path d="M20-38q22-1 32-19v46q-10-18-32-19z" fill="#f5c95c"/>
  <ellipse cx="52" cy="-34" rx="5" ry="23" fill="#d9a441"/>
  <path d="M-57-41l8 4v6l-8 4z" fill="#e9e2f2"/>
}

view Wardrobe() {
  <path d="M-32 0l-2-8h11l-2 8zM25 0l-2-8h11l-2 8z" fill="#6e3f35"/>
  <rect x="-37" y="-89" width="74" height="82" fill="#96573f"/>
  <path d="M-41-87v-6h20q21-14 42 0h20v6z" fill="#6e3f35"/>
  <path d="M-32-82h31v56h-31zM1-82h31v56h-31zM-32-22h64v11h-64z" fill="#b9794b"/>
  <path d="M-26-32v-38q9-10 18 0v38zM8-32v-38q9-10 18 0v38z" fill="#c98d5c" stroke-width=".7"/>
  <path d="M-4-52v0M4-52v0M-3-16.5h6" stroke="#f5c95c" stroke-width="3.5"/>
}
