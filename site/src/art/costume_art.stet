// A prop dressed for a part. Any costume has to fit any prop, so each comes in three pieces that
// are pinned behind it, on its face and on its crown.
import ../rules/props { Prop }
import ../rules/roles { Part }
import ./prop_art { PropArt }

table face_and_crown(prop: Prop) -> (Int, Int) {
  :bicycle    => (-40, -53)
  :candle     => (-44, -68)
  :drum       => (-52, -87)
  :lighthouse => (-50, -94)
  :moon       => (-58, -95)
  :overcoat   => (-66, -93)
  :radio      => (-44, -67)
  :rowboat    => (-28, -40)
  :suitcase   => (-42, -65)
  :teapot     => (-44, -68)
  :trumpet    => (-34, -51)
  :wardrobe   => (-62, -97)
}

pub view Costumed(prop: Prop, part: Part) {
  (face, crown) = face_and_crown(prop)

  <g class="inked costume {part.name}">
    <g transform="translate(0 {face})"><Back part={part}/></g>
    <PropArt prop={prop}/>
    <g transform="translate(0 {face})"><Face part={part}/></g>
    <g transform="translate(0 {crown})"><Hat part={part}/></g>
  </g>
}

view Back(part: Part) {
  match part {
    :pursuer => <path d="M0 14q44 16 46-22l-7 2l9-16l9 16l-6-2q0 44-51 28z" fill="#d8474f"/>
    :escape => for side in [-1, 1] {
      <g transform="scale({side} 1)">
        <path
          class="wing"
          d="M8 0Q30-42 66-44q0 14-12 18q6 8-8 14q2 10-14 10q-8 8-24 2z"
          fill="#fff8ec"
        />
      </g>
    }
    :hero => <path
      class="wing"
      d="M8-18Q-30-26-62-6q10 6 2 16q14 0 10 16Q-20 30 8 10z"
      fill="#ee5f4f"
    />
    :leaver => {
      <path d="M0 8L-48-36" stroke="#e6b866" stroke-width="3"/>
      <path d="M-44-33q-22 22-2 25q20-2 2-25l-7-8h13z" fill="#ee5f4f"/>
    }
    else => {}
  }
}

view Eyes(color: Literal = "#fff") {
  for x in [-9, 9] {
    <circle cx={x} cy="-3" r="7" fill={color}/>
    <circle cx={x + 1} cy="-2" r="1.8" fill="#241a38"/>
  }
}

view Face(part: Part) {
  match part {
    :pursuer => {
      <Eyes color="#ffe36b"/>
      <path d="M-18-14L-2-6M18-14L2-6" stroke-width="4"/>
      <path d="M-16 8h32q-2 15-16 15t-16-15z" fill="#751f40"/>
      <path d="M-14 8l4 8l4-8l3 5l3-5l3 5l3-5l4 8l4-8z" fill="#fff" stroke-width=".8"/>
    }
    :judge => {
      <Eyes/>
      <path d="M-17-8L-2-6M3-12l13-3" stroke-width="3.5"/>
      <path d="M0 5q-10-3-16 8q10 1 16-4q6 5 16 4q-6-11-16-8z" fill="#4b4468"/>
      <path d="M-10 15l4 7l6-5l6 5l4-7z" fill="#fff" stroke-width="1"/>
      <path d="M0 17l-5 15l5 6l5-6z" fill="#d8474f"/>
    }
    :shelter => <path d="M-11 18V-3a11 11 0 0 1 22 0V18zM0-14V18M-11 1h22" fill="#ffd95c"/>
    :friend => {
      <Eyes/>
      <path d="M-9 8h18q-1 10-9 10t-9-10z" fill="#d8474f"/>
      <path d="M-18 8h2M16 8h2" stroke="#f2a0a8" stroke-width="7"/>
    }
    :escape => {
      <rect x="-20" y="-12" width="40" height="18" rx="9" fill="#8a5236"/>
      <Eyes color="#c9f0f7"/>
    }
    :hero => {
      <path d="M-22-12q22 4 44 0q0 22-22 15q-22 7-22-15z" fill="#ee5f4f"/>
      <Eyes/>
      <path d="M-9 12l20-3q-6 14-20 3z" fill="#fff"/>
    }
    :prize => for (x, y) in [(-44, -24), (42, -10), (-34, 22), (28, -34)] key x {
      <path d="M{x} {y} q7-1 8-9q1 8 8 9q-7 1-8 9q-1-8-8-9z" fill="#fff6c9" stroke="none"/>
    }
    :leaver => {
      <Eyes/>
      <path d="M-17-9l12-5M17-9l-12-5M-6 14q6-6 12 0" fill="none" stroke-width="2.5"/>
      <path d="M15 4q8 12 0 13q-8-1 0-13z" fill="#94d8ff" stroke-width="1"/>
    }
  }
}

view Hat(part: Part) {
  match part {
    :pursuer => <path
      d="M-16 6q-14-10-8-26q4 14 17 18zM16 6q14-10 8-26q-4 14-17 18z"
      fill="#d8474f"
    />
    :judge => {
      <path d="M-14-2l-2-24h32l-2 24zM-23-3h46v4h-46z" fill="#4b4468"/>
      <path d="M-14-9h28v5h-28z" fill="#d8474f" stroke-width="1"/>
    }
    :shelter => {
      <path
        class="bob"
        d="M20-32q-6-5 0-10t0-10"
        fill="none"
        stroke="#fff"
        stroke-width="3"
        opacity=".7"
      />
      <path d="M15-8v-20h10v20z" fill="#c58a52"/>
      <path d="M-40 6L0-24L40 6z" fill="#d8674f"/>
      <path d="M-25-4h50M-12-14h24" stroke-width=".8"/>
    }
    :friend => <path class="bob" d="M0-6q-18-12-10-20q6-4 10 3q4-7 10-3q8 8-10 20z" fill="#ff8fa8"/>
    :escape => {}
    :hero => {
      <path d="M0-12q-6-22-28-18q6 18 28 18z" fill="#fff8ec"/>
      <path d="M-28 2q10-4 14-14q14-12 28 0q4 10 14 14z" fill="#3f5fa8"/>
      <circle cy="-7" r="4" fill="#f5c95c"/>
    }
    :prize => <ellipse cy="-12" rx="22" ry="6" fill="none" stroke="#ffe36b" stroke-width="4"/>
    :leaver => <path d="M-14-2l2-14h24l2 14zM-26-3h52v4h-52z" fill="#e6b866"/>
  }
}
