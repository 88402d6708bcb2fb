// A table of the whole shoal, as it stood when the table was opened.
import fields
import extra/data_table
import widgets/dialog
import ../life/shoal { Shoal }
import ../rules/ids { FishId }
import ../stage
import ./card

// `reputation` is the sum of the ratings from all of its partners, living or swallowed.
pub data Row {
  id: FishId,
  name: Text,
  temperament: Text,
  reputation: Int,
  kept_up: Int,
  hung_back: Int,
  best_friend: Text,
}

pub Row is fields.Fields

pub fn rows(group: Shoal) -> List<Row> {
  group.fish.map(one => {
    standing = group.society.records.standing(one.id)
    friend = card.partners(group, one.id).first_where(partner => partner.bond.rating > 0)
    Row {
      id: one.id,
      name: one.name,
      temperament: one.temperament.label,
      reputation: standing.reputation,
      kept_up: standing.times_kept_up,
      hung_back: standing.times_hung_back,
      best_friend: friend?.name else "",
    }
  })
}

pub view Roster(on.close) {
  var census = rows(stage.world.shoal)
  live columns = [
    data_table.column("name", "Fish", width: 100),
    data_table.column("temperament", "Nature", width: 90),
    data_table.column("reputation", "Reputation", numeric: true),
    data_table.column("kept_up", "Kept up", width: 100, numeric: true),
    data_table.column("hung_back", "Hung back", numeric: true),
    data_table.column("best_friend", "Best friend", width: 150),
  ]
  live table = data_table.table(
    @census,
    row => "{row.id}",
    @columns,
    default_sort: "-reputation",
    is_paged: false,
  )

  fn follow(name: Str) {
    stage.follow(name)
    on.close()
  }

  <dialog.Dialog class="roster" aria-label="The shoal" on.close={on.close()}>
    <h2>"The shoal"</h2>
    <p class="muted">
      "A reputation is the sum of the ratings from all of a fish's partners, living or swallowed. A swallowed partner's rating and counts stay as they last stood. No fish sees this table. Choose one to follow it."
    </p>
    <data_table.Table table={@table} label="Fish" style.max-height="55vh">
      view cell(row, field) {
        match field {
          "name" => <button class="link" on.click={follow(row.name)}>{row.name}</button>
          "reputation" => "{card.signed(row.reputation)}"
          else => "{@table.cell_text(row, field)}"
        }
      }
    </data_table.Table>
    <footer><button on.click={on.close()}>"Close"</button></footer>
  </dialog.Dialog>
}
