// The buttons in the corner.
import icons { Icon }
import widgets/tooltips
import ../stage

pub view Toolbar() {
  <div class="toolbar glass" role="group" aria-label="Controls">
    <button
      class="ghost icon"
      aria-label="Find the frogfish"
      data-tip="Find the frogfish"
      aria-pressed={stage.subject == :frogfish}
      on.click={stage.toggle_frogfish()}
    >
      <Icon name={icons.scan_eye}/>
    </button>
    <button
      class="ghost icon"
      aria-label="Pause"
      data-tip="Pause"
      aria-pressed={stage.is_paused}
      on.click={stage.toggle_pause()}
    >
      <Icon name={if stage.is_paused { icons.play } else { icons.pause }}/>
    </button>
    <button
      class="ghost icon"
      aria-label="Hurry"
      data-tip="Four times as fast"
      aria-pressed={stage.is_hurried}
      on.click={stage.toggle_hurry()}
    >
      <Icon name={icons.fast_forward}/>
    </button>
  </div>
  <tooltips.Tooltips/>
}
