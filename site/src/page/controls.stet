// The buttons in the corner.
import icons { Icon }
import widgets/tooltips
import ../stage
import ./commands { Action }

pub view Toolbar() {
  <div class="toolbar glass" role="group" aria-label="Controls">
    <Tool action={:hide}><Icon name={icons.dices}/></Tool>
    <Tool action={:find} is_on={stage.subject == :frogfish}><Icon name={icons.scan_eye}/></Tool>
    <Tool action={:roster}><Icon name={icons.fish}/></Tool>
    <Tool action={:pause} is_on={stage.is_paused}><Icon name={icons.pause}/></Tool>
    <Tool action={:hurry} is_on={stage.is_hurried}><Icon name={icons.fast_forward}/></Tool>
    <Tool action={:guide}><Icon name={icons.book_open}/></Tool>
  </div>
  <tooltips.Tooltips/>
}

// `is_on` is none for a button that isn't a switch.
view Tool(action: Action, is_on: Bool? = none, children: view()) {
  command =
    commands.all.first_where(one => one.id == action) else panic("every action has a command")

  <button
    class="ghost icon"
    aria-label={command.label}
    aria-pressed={is_on}
    data-tip={command.label}
    data-tip-keys={command.keys.upper_ascii()}
    on.click={commands.run(action)}
  >
    children()
  </button>
}
