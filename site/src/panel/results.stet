// The list of trials that have ended.
import fields
import extra/data_table
import ../rules/beads { wall_radius }
import ../rules/paddles { Paddle }
import ../rules/standings { Row, is_leader }
import ./curves { hue_of }
import ./figures
import ./trials

// The table only needs to tell its rows apart, since every cell is drawn here.
data Entry { number: Int }
Entry is fields.Fields

const columns = [
  data_table.column("number", "Trial", sortable: false),
  data_table.column("result", "Result", has_data: false),
  data_table.column("settings", "Settings", has_data: false),
  data_table.actions_column("Actions"),
]

pub view Results() {
  live entries = trials.ended.rows.map(row => Entry { number: row.number })
  live table = data_table.table(@entries, entry => "{entry.number}", columns)

  if @entries.is_empty() {
    <p class="trials-purpose">
      "Put a design on trial, to see how well it keeps or makes a blend. "
      "Each result is listed here, so you can compare paddles and speeds."
    </p>
    return
  }
  <data_table.Table table={@table} label="Trials that have ended" class="in-pane results">
    view cell(entry, field) {
      row = trials.ended.row(entry.number) else return
      match field {
        "number" => <Design row={row}/>
        "result" => <Result row={row}/>
        "settings" => <Settings row={row}/>
        else => <button
          class="small again"
          aria-label="Set up again: trial {row.number}"
          on.click={trials.set_up_again(row.setup)}
        >
          "Set up again"
        </button>
      }
    }
  </data_table.Table>
}

view Design(row: Row) {
  live fitted = row.setup.paddles()

  <button
    class="small trial-number"
    aria-label="Chart trial {row.number}"
    aria-pressed={row.number == trials.chosen_number}
    style.color="hsl({hue_of(row.number)} 75% 70%)"
    on.click={trials.choose(row.number)}
  >
    "{row.number}"
  </button>
  <svg
    class="design"
    viewBox="-160 -160 320 320"
    role="img"
    aria-label={@fitted.size.with_noun("paddle", "paddles")}
  >
    <circle r={wall_radius}/>
    for i, paddle in @fitted key i { <polyline points={line_along(paddle)}/> }
  </svg>
}

fn line_along(paddle: Paddle) -> Text {
  paddle.pegs.map(peg => "{peg.x.to_fixed(1)},{peg.y.to_fixed(1)}").join(" ")
}

view Result(row: Row) {
  <div class="trial-result">
    if row.outcome is :finished(known) {
      <strong>"{known.average}%"</strong>
      <span>" ({figures.range_of(known)}) "</span>
    }
    if is_leader(row, trials.ended.rows) { <span class="badge success">"Leader"</span> }
  </div>
  <div class="trial-story" class.warning={row.outcome is :jammed(_)}>{figures.story_of(row)}</div>
}

view Settings(row: Row) {
  (recipe, drive) = (row.setup.recipe, row.setup.drive)
  way = if drive.is_reversed { "reversed" } else { "clockwise" }

  <div class="trial-settings">
    <span>"{figures.start_title(recipe.is_layered)},"</span>" "
    <span>"{drive.rpm().to_fixed(1)} rpm {way},"</span>" "
    <span>"Fill {recipe.fill}%, Small {recipe.small}%"</span>
  </div>
}
