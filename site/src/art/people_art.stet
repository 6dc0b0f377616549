// The sleepers, and the crew who work inside them.
import ../story/sleepers { Sleeper }

pub table Mood | eyes: Str                          | brows: Str                 | mouth: Str {
  asleep       | "M-28 4q9 9 18 0M10 4q9 9 18 0"    | ""                         | "M-3 30a3 4 0 1 0 6 0a3 4 0 1 0-6 0"
  glad         | "M-27 6q8-11 16 0M11 6q8-11 16 0"  | "M-26-12l12-3M26-12l-12-3" | "M-16 25q16 20 32 0"
  cozy         | "M-28 4q9 7 18 0M10 4q9 7 18 0"    | ""                         | "M-9 28q9 8 18 0"
  fierce       | "M-18 1v6M18 1v6"                  | "M-29-13l18 7M29-13l-18 7" | "M-12 30q16 6 26-6"
  wistful      | "M-14 1v5M22 1v5"                  | "M-26-7l14-5M28-7l-14-5"   | "M-5 31q6-3 12 0"
  afraid       | "M-18 0v8M18 0v8"                  | "M-30-7l17-8M30-7l-17-8"   | "M-14 32l7-4l7 4l7-4l7 4"
  dazed        | "M-26 4h14M12 4h14M-18 4v3M18 4v3" | ""                         | "M-7 30h14"
}

pub table skin(sleeper: Sleeper) -> Literal {
  :nell => "#c98d66"
  :otto => "#f2c4a4"
  :juno => "#a8704c"
}

pub table pajamas(sleeper: Sleeper) -> Literal {
  :nell => "#6fb8ad"
  :otto => "#7d9be0"
  :juno => "#f5c04c"
}

// A head with a radius of about 50, around the origin.
pub view Head(sleeper: Sleeper, mood: Mood) {
  <g class="inked">
    <BackHair sleeper={sleeper}/>
    for x in [-47, 47] { <circle cx={x} cy="8" r="8" fill={skin(sleeper)}/> }
    <ellipse rx="47" ry="49" fill={skin(sleeper)}/>
    <path d="M-31 20h3M28 20h3" stroke="#ee5f4f" stroke-width="13" opacity=".3"/>
    <path d="{mood.eyes}{mood.brows}{mood.mouth}" fill="none" stroke-width="3.5"/>
    <path d="M-4 16q4 4 8 0" fill="none"/>
    <FrontHair sleeper={sleeper}/>
  </g>
}

view BackHair(sleeper: Sleeper) {
  match sleeper {
    :nell => <path d="M-58 44Q-70-58 0-58T58 44q-58 12-116 0z" fill="#6e3535"/>
    :otto => for x in [-46, 46] { <circle cx={x} cy="-12" r="15" fill="#ece8f2"/> }
    :juno => for x in [-42, 42] { <circle cx={x} cy="-40" r="23" fill="#4a3040"/> }
  }
}

view FrontHair(sleeper: Sleeper) {
  match sleeper {
    :nell => <path d="M-49 0Q-52-54 0-54T49 0Q38-18 20-32Q-14-14-38-18z" fill="#6e3535"/>
    :otto => {
      <path d="M0 19q-16-6-26 9q16 2 26-4q10 6 26 4q-10-15-26-9z" fill="#ece8f2"/>
      <path d="M-42-28Q-28-70 16-62Q50-56 60-26Q48-38 40-36z" fill="#3f5fa8"/>
      <path d="M-45-20l2-12q43-18 86 0l2 12q-45-16-90 0z" fill="#7d9be0"/>
      <circle cx="60" cy="-24" r="7" fill="#f5c95c"/>
    }
    :juno => <path d="M-47-6Q-46-52 0-52T47-6Q30-30 0-32Q-30-30-47-6z" fill="#4a3040"/>
  }
}

pub view Portrait(sleeper: Sleeper) {
  <svg class="portrait" viewBox="-70 -72 140 134" aria-hidden="true">
    <Head sleeper={sleeper} mood={:asleep}/>
  </svg>
}

// The sleeper as they appear in their own dream, flying to the right in their pajamas.
pub view Dreamer(sleeper: Sleeper) {
  limbs = "M-40 6l-22 8l-18-6M-40 0l-20-6l-16-12M-10 8l8 18l16 6M-14-2l-6-18l-12-8"

  <g class="inked">
    <path d={limbs} fill="none" stroke-width="13"/>
    <path d={limbs} fill="none" stroke={pajamas(sleeper)} stroke-width="10"/>
    <rect x="-50" y="-10" width="52" height="27" rx="13" fill={pajamas(sleeper)}/>
    <path d="M-38-7v21M-28-7v21M-18-7v21" stroke="#fff" stroke-width="3" opacity=".6"/>
    for (x, y) in [(-83, 7), (-78, -20), (16, 33), (-34, -29)] key x {
      <circle cx={x} cy={y} r="5.5" fill={skin(sleeper)}/>
    }
    <g transform="translate(14 -6) rotate(18) scale(.44)">
      <Head sleeper={sleeper} mood={:asleep}/>
    </g>
  </g>
}

// One of the crew, standing on the origin, about 60 units high.
pub view Stagehand(is_pushing: Bool = false) {
  <g class="inked" transform={if is_pushing { "skewX(-12)" } else { "" }}>
    <path d="M-6-12V-2h-4M6-12V-2h4" fill="none" stroke="#9a8fd6" stroke-width="4"/>
    <path
      d={if is_pushing { "M6-24l18-6M6-18l18-2" } else { "M-12-24l-6 10M12-24l6 10" }}
      stroke="#9a8fd6"
      stroke-width="4"
    />
    <rect x="-14" y="-46" width="28" height="37" rx="13" fill="#6a5cb0"/>
    for x in [-4, 7] {
      <circle cx={x} cy="-31" r="4.5" fill="#fff" stroke="none"/>
      <circle cx={x + 1} cy="-31" r="1"/>
    }
    <path d="M14-39Q10-60-8-57Q-20-54-23-42l8-4l1 7z" fill="#f5c95c"/>
    <circle cx="-23" cy="-40" r="3.5" fill="#fff"/>
  </g>
}
