@import "stet/look";

@palette { color: #7a5fd0 }

/* It's always night in here, so the light colors are only for paper. */
:root {
  color-scheme: dark;
  --background: light-dark(#fff, #16112b);
  --foreground: light-dark(#241a38, #f4ecdc);
  --card: light-dark(#fff, #221a3e);
  --popover: light-dark(#fff, #282048);
  --muted: light-dark(#f4f2fa, #2c2450);
  --secondary: light-dark(#f4f2fa, #312858);
  --accent: light-dark(#f4f2fa, #302756);
  --muted-foreground: light-dark(#574e75, #b9afd6);
  --border: light-dark(#ddd8ea, #3d3367);
  --input: light-dark(#6f6690, #8c81bb);
  --gold: #f5c95c;
  --ink: #241a38;
  --radius: 10px;
  --notice-room: 0rem;
  --font-heading: "Iowan Old Style", "Palatino Linotype", Palatino, Georgia, "Liberation Serif", serif;
}

/* The notice of unsaved play takes a strip at the window's foot, and the rest keeps above it. */
:root:has(.unsaved) { --notice-room: 1.75rem; scroll-padding-bottom: var(--notice-room) }

body { background: radial-gradient(120rem 50rem at 50% -10rem, #2d2158, transparent) no-repeat var(--background) }
h1, h2, h3, p { margin: 0 }
h1, h2, h3 { font-family: var(--font-heading) }
button.primary, .button.primary { background: var(--gold); color: var(--ink); font-weight: 700 }

/* Anything that's about a feeling takes its color from here. */
[data-feeling=comfort] { --feeling: #86dcae }
[data-feeling=daring] { --feeling: #ffb066 }
[data-feeling=longing] { --feeling: #94c0ff }
[data-feeling=dread] { --feeling: #ff8fa8 }

.eyebrow {
  color: var(--muted-foreground);
  font: 600 .7rem/1.4 var(--font-sans);
  letter-spacing: .1em;
  text-transform: uppercase;
}

.bare { list-style: none; margin: 0; padding: 0 }
.bare > li { margin: 0 }
.inked { stroke: var(--ink); stroke-width: 1.8; stroke-linecap: round; stroke-linejoin: round }
.prop-icon { display: block; flex: none; width: var(--icon-size, 2.5rem); height: var(--icon-size, 2.5rem) }

/* Any drawing can use these motions. */
.drift { animation: drift 7s ease-in-out infinite alternate }
.bob { animation: bob 3s ease-in-out infinite alternate }
.spin { animation: spin 30s linear infinite }
@keyframes drift { from { translate: -18px 0 } to { translate: 18px 0 } }
@keyframes bob { to { translate: 0 -10px } }
@keyframes appear { from { opacity: 0; translate: 0 10px } }
@keyframes spin { to { rotate: 1turn } }

@media (prefers-reduced-motion: reduce) {
  * { animation: none !important; transition: none !important }
}

/* In a narrow window the cues are at the foot, so toasts go at the top. */
@media (max-width: 72rem) {
  .toasts { --toasts-inset: 2.6rem 1rem auto auto }
}
