// The page: a canvas that fills the window, with a few words and controls over it.
import browser
import extra/gestures
import widgets/toasts
import ./page/captions { Journal, PairTags }
import ./page/card { FishCard }
import ./page/controls { Toolbar }
import ./stage

view Page() {
  var pointers = gestures.Pointers.new()

  <main class="dark">
    <canvas
      role="img"
      aria-label="A reef, seen from above."
      on.mount={stage.show_on(element)}
      on.pointerdown={@pointers.press(event)}
      on.pointermove={if @pointers.move(event) is not none { stage.drag(event) }}
      on.pointerup={if @pointers.lift(event) { stage.tap(event) }}
      on.pointercancel={@pointers.cancel(event)}
    ></canvas>
    if stage.has_gpu == true { <PairTags/> }
    <header class="masthead">
      <h1>"Is That Rock Alive"</h1>
      if stage.has_gpu == false {
        <p role="alert">"This reef needs a browser with WebGPU."</p>
      } else {
        <p class="hunch">
          "One of these sponges is a frogfish. It {captions.frogfish_status(stage.world.hunter)}."
        </p>
        <p class="hint">
          <b>"Drag"</b>" to walk it. "<b>"Tap"</b>" to plant a sponge, or to follow a fish."
        </p>
      }
    </header>
    if stage.has_gpu == true { <Journal/> }
    if stage.followed is some(id) { <FishCard id={id}/> }
    <Toolbar/>
    <toasts.ToastList/>
  </main>
}
