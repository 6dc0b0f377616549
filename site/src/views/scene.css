.scene { display: block; width: 100%; border-radius: .75rem; background: #1d1638; box-shadow: 0 0 0 2px #8a6a35 }

.actor { visibility: hidden; transition: translate .9s ease-in-out, visibility .9s }
.actor.onstage { visibility: visible }
.changing .actor { cursor: pointer }
.changing .actor:hover { filter: brightness(1.15) }

.chalk { fill: var(--feeling); fill-opacity: .08; stroke: var(--feeling); stroke-width: 2; stroke-dasharray: 7 7; vector-effect: non-scaling-stroke }
.beam { fill: #fff6d8; opacity: .1 }
.pool { fill: #fff6d8; opacity: .1 }
.dreaming .pool { opacity: .3 }
.dreaming .chalk, .changing .beam { display: none }

.house-curtain { translate: 0 -420px; animation: curtain-up 1.3s .2s ease-in-out backwards }
@keyframes curtain-up { from { translate: 0 0 } }

/* Between dreams the next backdrop is flown in, and hangs still under the work lights. */
.backdrop { animation: fly-in .9s ease-out }
@keyframes fly-in { from { translate: 0 -340px } }
.changing .backdrop :global(*) { animation-play-state: paused }
.gloom { fill: #141034; opacity: .62 }
.dreaming .gloom { display: none }

.stirring circle { fill: var(--feeling); fill-opacity: .2; stroke: var(--feeling); animation: ripple 3s linear infinite }
@keyframes ripple { from { scale: .4 } 60% { opacity: 1 } to { scale: 1.15; opacity: 0 } }

.dreamer { translate: 600px 90px; animation: sleepwalk 22s -6s linear infinite }
@keyframes sleepwalk { from { translate: -50px 120px } 50% { translate: 500px 84px } to { translate: 1060px 110px } }
