// The page: a canvas that fills the window, with a few words and controls over it.
import browser
import extra/gestures
import widgets/toasts
import ./controls { Toolbar }
import ./stage

view Page() {
  var pointers = gestures.Pointers.new()

  <main class="dark">
    <canvas
      role="img"
      aria-label="A reef, seen from above."
      on.mount={stage.show_on(element)}
      on.pointerdown={@pointers.press(event)}
      on.pointermove={if @pointers.move(event) is not none { stage.drag(event) }}
      on.pointerup={if @pointers.lift(event) { stage.tap(event) }}
      on.pointercancel={@pointers.cancel(event)}
    ></canvas>
    <header class="masthead">
      <h1>"Is That Rock Alive"</h1>
      if stage.has_gpu == false { <p role="alert">"This reef needs a browser with WebGPU."</p> }
    </header>
    <Toolbar/>
    <toasts.ToastList/>
  </main>
}
