/* Each part has its own way of moving. */
.costume { animation: var(--act) var(--pace, 1.6s) ease-in-out infinite alternate }
.pursuer { --act: stomp; --pace: .5s }
.judge, .shelter { --act: breathe }
.friend, .hero { --act: sway; --pace: 1s }
.escape, .prize { --act: hover }
.leaver { --act: recede; --pace: 3s }
.wing { animation: sway .5s ease-in-out infinite alternate }

@keyframes stomp { from { rotate: -4deg } 50% { translate: 0 -6px } to { rotate: 5deg } }
@keyframes breathe { to { scale: .98 1.05 } }
@keyframes sway { from { rotate: -4deg } to { rotate: 4deg } }
@keyframes hover { from { translate: 0 -14px } to { translate: 0 -26px } }
@keyframes recede { to { translate: 12px -8px; scale: .88 } }
