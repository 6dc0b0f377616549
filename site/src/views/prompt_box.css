.whisper { padding: .5rem .75rem; border-radius: .5rem; background: var(--foreground); color: var(--ink); font: italic 1.05rem/1.25 var(--font-heading) }
.whisper:empty { position: absolute; padding: 0 }
