// The sleeper sitting up in bed, with the memories that the morning cites still overhead.
import ../rules/morning { Morning, Outcome }
import ../story/sleepers { Sleeper }
import ./people_art { Head, Mood, Stagehand, pajamas, skin }
import ./prop_art { PropArt }
import ./scenery { Cloud }

table mood_after(outcome: Outcome) -> Mood {
  :breakthrough     => :glad
  :led_by(:comfort) => :cozy
  :led_by(:daring)  => :fierce
  :led_by(:longing) => :wistful
  :led_by(:dread)   => :afraid
  :blank            => :dazed
}

table wall_color(mood: Mood) -> Literal {
  :glad    => "#fbdca0"
  :cozy    => "#c4e0c0"
  :fierce  => "#f7b48c"
  :wistful => "#b4c8ec"
  :afraid  => "#a08cab"
  else     => "#c8c4d0"
}

pub view Bedroom(sleeper: Sleeper, today: Morning) {
  live mood = mood_after(today.outcome)

  <svg
    class="bedroom"
    viewBox="0 0 600 480"
    role="img"
    aria-label="{sleeper.label} wakes up looking {@mood.name}"
  >
    <rect width="600" height="480" fill={wall_color(@mood)}/>
    <path d="M0 210H600" stroke="#fff" stroke-width="420" stroke-dasharray="22 30" opacity=".14"/>
    <rect y="420" width="600" height="60" fill="#96654f"/>
    <BedroomWindow mood={@mood}/>
    <InBed sleeper={sleeper} mood={@mood}/>
    for at, prop in today.cited key prop {
      // The thoughts are centered in an arch, however many there are.
      offset = 2 * at + 1 - today.cited.size
      <g
        class="thought"
        data-prop={prop.name}
        transform="translate({350 + offset * 48} {64 + offset * offset * 3})"
      >
        <g class="bob" style.animation-delay="{-at}s" fill="#fffaf0">
          <circle r="46"/>
          <circle cx={-offset * 8} cy="56" r="7"/>
          <circle cx={-offset * 12} cy="73" r="4"/>
          <g transform="translate(0 28) scale(.6)"><PropArt prop={prop}/></g>
        </g>
      </g>
    }
    for x in [60, 104, 148] {
      <g transform="translate({x} 456) scale(.85)"><Stagehand/></g>
    }
  </svg>
}

view BedroomWindow(mood: Mood) {
  <rect
    x="36"
    y="176"
    width="150"
    height="160"
    fill={if mood == :afraid { "#6f7394" } else { "#a8dcf0" }}
  />
  if mood == :afraid {
    for x in 60..186 by 20 {
      <path d="M{x} 180l-16 150" stroke="#cfd8f0" stroke-width="2" stroke-dasharray="12 14"/>
    }
  } else {
    <circle cx="124" cy={if mood == :glad { 224 } else { 290 }} r="32" fill="#ffd95c"/>
  }
  if mood != :glad { <Cloud x={110} y={316} size={0.7}/> }
  <path
    d="M36 176h150v160H36zM111 176v160M36 256h150M26 340h170"
    fill="none"
    stroke="#fffaf0"
    stroke-width="8"
  />
  if mood == :glad {
    <path d="M190 176L600 330V480H380L190 340z" fill="#fff" opacity=".3"/>
  }
}

view InBed(sleeper: Sleeper, mood: Mood) {
  live hands_y = if mood is :glad | :fierce { 212 } else { 346 }

  <g class="inked">
    <path d="M232 440V270q128-90 256 0V440z" fill="#b9794b"/>
    <rect x="272" y="262" width="176" height="84" rx="26" fill="#fffaf0"/>
    for side in [-1, 1] {
      arm = "M{360 + side * 36} 288Q{360 + side * 80} 290 {360 + side * 92} {@hands_y}"
      <path d={arm} fill="none" stroke-width="28"/>
      <path d={arm} fill="none" stroke={pajamas(sleeper)} stroke-width="24"/>
      <circle cx={360 + side * 92} cy={@hands_y} r="14" fill={skin(sleeper)}/>
    }
    <rect x="308" y="262" width="104" height="130" rx="36" fill={pajamas(sleeper)}/>
    <path
      d="M330 280v90M350 270v100M370 270v100M390 280v90"
      stroke="#fff"
      stroke-width="6"
      opacity=".5"
    />
    <g transform="translate(360 218) scale(1.1)"><Head sleeper={sleeper} mood={mood}/></g>
    <path d="M226 362q134-26 268 0l26 96H200z" fill="#a12c4b"/>
    <path d="M226 362q134-26 268 0l7 26q-141-24-282 0z" fill="#fffaf0"/>
    <path d="M240 410H490M224 438H500" stroke="#f5c95c" stroke-width="7" stroke-dasharray="0 30"/>
  </g>
}
