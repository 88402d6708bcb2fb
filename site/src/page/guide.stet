// What everything on the reef means, and what the viewer can do.
import widgets/dialog
import widgets/shortcuts
import ./commands

pub view Guide(on.close) {
  <dialog.Dialog class="guide" aria-label="Field guide" on.close={on.close()}>
    <h2>"Field guide"</h2>
    <p>
      "The shoal can't feed by a lump until somebody has checked it. So two fish edge up to it by turns, and each remembers whether the other kept up. A verdict lasts about a minute."
    </p>
    <ul class="legend">
      <li>
        <i class="bold"></i>
        <i class="steady"></i>
        <i class="timid"></i>
        "Orange fish are bold, striped ones steady and blue ones timid."
      </li>
      <li>
        <i class="thread"></i>
        "A gold thread joins two that trust each other, and brightens as they do."
      </li>
      <li>
        <i class="safe"></i>
        <i class="danger"></i>
        <i class="unsure"></i>
        "Around each lump is a bead for each fish: harmless, dangerous or no idea."
      </li>
      <li>
        <i class="stone"></i>
        <i class="stone"></i>
        <i class="danger"></i>
        "Stepping stones light up as an inspector dares them, in red once it has hung back."
      </li>
    </ul>
    <p>
      <b>"Drag"</b>
      " to walk the frogfish. It hides best between two sponges, where a pair that stops short will take it for a third. "
      <b>"Tap"</b>
      " the floor to plant a sponge, a sponge to pull it up, or a fish to follow it and see its grudges."
    </p>
    <p>
      <b>"Hold"</b>
      " a press on open floor to drop a crumb. Fish nearby will go for it, unless it's by a lump that they don't trust, and the first there eats it. A crumb dissolves after 20 seconds, and there are five at most."
    </p>
    <p>
      <b>"Hide wild frogfish"</b>
      " starts a race with the shoal. Three of ten new lumps are alive, and have just two tells: each "
      <b>"opens its eyes"</b>
      " for a moment every few seconds, and "
      <b>"waves a lure"</b>
      " once fish are feeding by it. Tap one to find it, before a pair unmasks it or it swallows a fish. Pulling up one of the seven real sponges is a miss. You win if your finds outnumber the shoal's finds and your misses together."
    </p>
    <details>
      <summary>"Keys"</summary>
      <shortcuts.Sheet commands={commands.all}/>
    </details>
    <footer>
      <button class="primary" autofocus on.click={on.close()}>"Back to the reef"</button>
    </footer>
  </dialog.Dialog>
}
