// The page: a canvas that fills the window, with a few words and controls over it.
import browser
import extra/gestures
import widgets/shortcuts
import widgets/toasts
import ./life/crumbs { Crumbs }
import ./life/fetching
import ./life/frogfish { Frogfish }
import ./life/grazing
import ./life/hunting
import ./life/outing
import ./life/reef { Reef }
import ./life/round { Round }
import ./life/shoal { Shoal }
import ./life/target { Target }
import ./life/turf { Turf }
import ./life/watching
import ./life/wild { Wild }
import ./page/captions { Journal, Masthead, PairTags }
import ./page/card { FishCard }
import ./page/commands
import ./page/controls { Toolbar }
import ./page/guide { Guide }
import ./page/roster { Roster }
import ./paint/scene { Scenery }
import ./rules/inspection { Inspection, Nature }
import ./rules/records { Records }
import ./rules/society { Society }
import ./stage

// Each of these has one way in, whose claims say when it's taken and for which fish.
claim never uses Society.pair_up except [outing.propose]
claim never uses Society.take_turn except [outing.carry_on]
claim never uses Society.see_reaction except [watching.look_around]
claim never uses Society.see_catch except [Shoal.lose]
claim never uses Society.replace_fish except [Shoal.lose]
claim never uses Society.clear_record except [Shoal.welcome_newcomer]
claim never uses Shoal.lose except [hunting.step]
claim never uses Turf.bite except [grazing.carry_on]
claim never uses Crumbs.eat except [fetching.serve]
claim never uses Crumbs.drop except [Reef.drop_crumb]
claim never uses Frogfish.set_off except [Reef.lead_frogfish, Wild.set_off]

// A crumb only goes in a step, or in a way that stops the fish that were going for it.
claim never uses Crumbs.drop except [fetching.drop]
claim never uses Crumbs.spoil except [fetching.bury, Shoal.step]
claim never uses Crumbs.clear except [fetching.clear]

// Nobody swaps the society for a blank one, or makes one up.
claim never uses Society.new except [Reef.new]

// Nor does anyone start the crumbs' numbers again.
claim never uses Crumbs.new except [Reef.new]

// Nothing but a real turn looks inside a lump.
claim never uses Inspection.after except [Society.take_turn]
claim never uses Nature.unmasked_at except [Inspection.after]

// Only the shoal's lumps and the drawing of eyes and lures may ask which sponges are alive.
claim never uses Round.lump_at except [Reef.lumps]
claim never uses Round.tells except [Scenery.draw]
claim never uses Round.tug except [Reef.uproot, Reef.shoo]
claim never uses Round.new except [Reef.start_round]

// What's under the pointer is only looked up as a press begins, and only a tap on that or a key
// plants or pulls.
claim never uses target.under except [stage.begin_press]
claim never uses Reef.plant except [Target.tap, stage.plant_by_frogfish]
claim never uses Reef.uproot except [Target.tap, stage.uproot_by_frogfish]
claim never uses Reef.shoo except [Target.tap]

// Only the roster reads a fish's record.
claim never uses Records.standing except [roster.rows]

with stage.Seeds = stage.RandomSeeds {}

view Page() {
  var keys = shortcuts.Listener()

  <main
    class="dark"
    on.keydown={
      if @keys.press(event, commands.all) is some(action) { commands.press(action, event) }
    }
  >
    <ReefCanvas/>
    <Masthead/>
    if stage.has_gpu == true {
      <PairTags/>
      <div class="foot">
        <Journal/>
        <Toolbar/>
      </div>
    }
    if stage.followed is some(id) { <FishCard id={id}/> }
    if commands.open_panel == :roster { <Roster on.close={commands.close_panel()}/> }
    if commands.open_panel == :guide { <Guide on.close={commands.close_panel()}/> }
    <toasts.ToastList/>
  </main>
}

view ReefCanvas() {
  var pointers = gestures.Pointers.new()
  live alive = if stage.world.round is none { "one of which is a" } else { "some of which are" }

  // A second finger makes it neither a hold nor a tap.
  fn press(event: PointerEvent) {
    @pointers.press(event)
    if @pointers.count() == 1 { stage.begin_press(event) } else { stage.hold.stop() }
  }

  <canvas
    role="img"
    aria-label="A reef from above, where pairs of little fish inspect sponges, {@alive} frogfish."
    on.mount={stage.show_on(element)}
    on.pointerdown={if event.button == 0 { press(event) }}
    on.pointermove={
      if @pointers.move(event) is not none {
        stage.hold.stop()
        stage.drag(event)
      }
    }
    on.pointerup={
      stage.hold.stop()
      if @pointers.lift(event) { stage.tap() }
    }
    on.pointercancel={
      stage.hold.stop()
      @pointers.cancel(event)
    }
    on.contextmenu={if @pointers.count() > 0 { event.prevent_default() }}
  ></canvas>
}
