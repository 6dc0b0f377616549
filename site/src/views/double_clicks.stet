// Two presses change the screen under the pointer, so that the second half of a double click could
// land on something else. Each of them starts a pause, in which the views here ignore presses.

// The curtain's pause stops a dream, a scene change or a morning from being thrown away unseen. It
// holds off the curtain itself, starting over and the morning's links, from the keyboard too.
pub action pause_after_curtain() {
  restart if running

  await sleep(600ms)
}

pub view ButtonHeldAfterCurtain(on.press, children: view(), ...button) {
  <button on.click={if not pause_after_curtain.running { on.press() }} ...>
    children()
  </button>
}

// A link has no handler to skip, so it's made inert.
pub view LinkHeldAfterCurtain(children: view(), ...a) {
  <a inert={pause_after_curtain.running} ...>children()</a>
}

// Send on closes its sheet, and anything could be behind that. So this pause holds off every click
// and tap, though keys still work.
pub action pause_after_understudy() {
  restart if running

  await sleep(500ms)
}

// It covers the window, and leaves the focus where it is.
pub view ShieldAfterUnderstudy() {
  if pause_after_understudy.running {
    <div class="shield" on.mousedown={event.prevent_default()}></div>
  }
}
