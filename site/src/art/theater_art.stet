// The fixed parts of the theater, on a stage that's 960 by 420 units.
import ../rules/props { Shape }

pub view Boards() {
  <rect y="340" width="960" height="80" fill="#6b4640"/>
  for plank in -12..=12 {
    <path d="M{480 + plank * 42} 340L{480 + plank * 56} 420" stroke="#523336" stroke-width="1.5"/>
  }
  <rect y="340" width="960" height="8" fill="#241a38" opacity=".35"/>
}

pub view Proscenium() {
  for side in ["", "translate(960 0) scale(-1 1)"] {
    <g transform={side}>
      <path d="M0 0H92Q84 170 24 250Q40 330 38 412H0z" fill="#a12c4b"/>
      <path
        d="M66 0Q62 160 16 250Q26 330 24 412M38 0Q38 160 8 250V412M12 0Q14 150 2 230"
        fill="none"
        stroke="#751f40"
        stroke-width="7"
      />
      <path
        d="M0 244q14 10 27 2M22 250v26"
        fill="none"
        stroke="#f5c95c"
        stroke-width="5"
        stroke-linecap="round"
      />
    </g>
  }
  for x in 0..960 by 120 {
    <path d="M{x} 0v14q60 44 120 0V0z" fill="#a12c4b"/>
    <path d="M{x} 2q60 32 120 0" fill="none" stroke="#751f40" stroke-width="4"/>
    <path d="M{x} 14q60 44 120 0" fill="none" stroke="#f5c95c" stroke-width="3"/>
  }
  for x in 40..960 by 110 {
    <circle cx={x} cy="408" r="20" fill="#ffe08a" opacity=".16"/>
    <circle cx={x} cy="411" r="11" fill="#d9a441" stroke="#fff1b8" stroke-width="2"/>
  }
  <rect y="410" width="960" height="10" fill="#38222f"/>
}

pub view HouseCurtain() {
  <rect width="960" height="412" fill="#a12c4b"/>
  for x in 12..960 by 48 {
    <rect x={x} width="16" height="412" fill="#751f40"/>
    <rect x={x + 26} width="6" height="412" fill="#b93d58"/>
  }
  <rect y="398" width="960" height="14" fill="#f5c95c"/>
}

// A chalk outline of the shape that a role is looking for, the same size as a prop's drawing.
pub table outline(shape: Shape) -> Str {
  :round => "M-46-46a46 46 0 1 0 92 0a46 46 0 1 0-92 0"
  :tall  => "M-22 0V-80a22 22 0 0 1 44 0V0z"
  :boxy  => "M-45 0V-88H45V0z"
  :long  => "M-32 0a20 20 0 0 1 0-40H32a20 20 0 0 1 0 40z"
}

// What holds a jammed prop to the boards.
pub view Clamp() {
  <g class="inked clamp">
    for side in [-1, 1] {
      <g transform="scale({side} 1)">
        <path d="M48 0L84 12" fill="none" stroke-width="9"/>
        <path d="M48 0L84 12" fill="none" stroke="#cfc8e2" stroke-width="5" stroke-dasharray="4 7"/>
        <circle cx="86" cy="13" r="7" fill="#8c81bb"/>
      </g>
    }
    <rect x="-56" y="-8" width="112" height="28" rx="4" fill="#f5c95c"/>
    <text y="14" fill="#241a38" stroke="none" font-size="21" font-weight="800" text-anchor="middle">
      "JAMMED"
    </text>
  </g>
}
