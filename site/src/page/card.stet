// What the fish that's being followed thinks of its partners, and of the lumps.
import icons { Icon }
import ../life/fish { Fish }
import ../life/journal
import ../life/orientation { Orientation }
import ../life/reef { Reef }
import ../life/shoal { Shoal }
import ../rules/ids { FishId }
import ../rules/trust { Bond }
import ../stage

pub data Partner { key id: FishId, name: Text, bond: Bond }

// Those that it has inspected with, from the most trusted.
pub fn partners(group: Shoal, id: FishId) -> List<Partner> {
  group.fish
    .map(other => Partner {
      id: other.id,
      name: other.name,
      bond: group.society.bond(id, other.id),
    })
    .filter(partner => not partner.bond.is_stranger())
    .sorted_by(partner => -partner.bond.rating)
}

fn doing(reef: Reef, one: Fish, shown: Orientation) -> Text {
  match one.activity {
    :cruising => "cruising"
    :inspecting(lump) => "inspecting {journal.lump_name(lump, reef, shown)}"
    :grazing(meal) => "grazing by {journal.lump_name(meal.shelter, reef, shown)}"
    :fetching(_) => "going for a crumb"
    :bolting(_) => "bolting"
    :caught(_) => "caught"
  }
}

fn knowledge(reef: Reef, id: FishId) -> Text {
  beliefs = reef.lumps().filter_map(lump => reef.shoal.society.belief(id, lump.id))
  inspected = beliefs.count(belief => belief.source == :inspected)
  lumps = reef.lumps().size.with_noun("lump", "lumps")
  "Has judged {beliefs.size} of {lumps}: {inspected} by inspecting, {beliefs.size - inspected} by watching."
}

pub fn signed(rating: Int) -> Text {
  if rating > 0 { "+{rating}" } else { "{rating}" }
}

pub view FishCard(id: FishId) {
  live one = stage.world.shoal.fish[id]
  live known = partners(stage.world.shoal, id)

  <aside class="fish-card glass" aria-label="The fish that you're following">
    <header>
      <h2>{@one.name}</h2>
      <button class="ghost icon small" aria-label="Stop following" on.click={stage.watch(:reef)}>
        <Icon name={icons.x}/>
      </button>
    </header>
    <p>"A {@one.temperament.label} fish, {doing(stage.world, @one, stage.shot.orientation)}."</p>
    <p>{knowledge(stage.world, id)}</p>
    if @known.is_empty() { <p>"Hasn't rated anyone yet."</p> }
    <ul>
      for partner in @known { <PartnerRow partner={partner}/> }
    </ul>
  </aside>
}

view PartnerRow(partner: Partner) {
  bond = partner.bond

  <li class.grudge={bond.rating < 0}>
    <button class="link" on.click={stage.follow(partner.name)}>{partner.name}</button>
    <span class="gauge"><span style.width="{bond.rating.abs() / 2}%"></span></span>
    <b>{signed(bond.rating)}</b>
    <small>"kept up {bond.times_kept_up}, hung back {bond.times_hung_back}"</small>
  </li>
}
