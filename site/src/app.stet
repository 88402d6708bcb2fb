// The page: a canvas that fills the window, with a few words and controls over it.
import browser
import ./stage

view Page() {
  <main class="dark">
    <canvas
      role="img"
      aria-label="A reef, seen from above."
      on.mount={stage.show_on(element)}
    ></canvas>
    <header class="masthead">
      <h1>"Is That Rock Alive"</h1>
      if stage.has_gpu == false { <p role="alert">"This reef needs a browser with WebGPU."</p> }
    </header>
  </main>
}
