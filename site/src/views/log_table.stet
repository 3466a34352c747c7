import extra/data_table { DataTable, column }
import ../rules/cards { ink }
import ../rules/places { has_place }
import ../rules/production { Lane }
import ../rules/take_log { LogRow, log_rows }
import ../state/forms
import ../state/outlook
import ../state/session

pub view LogTable() {
  live columns = [
    column("name", "Take"),
    column("scene", "Scene", filter: true),
    column("shot", "Shot"),
    column("card", "Card", filter: true),
    column("usable", "Usable lines", numeric: true),
    column("sole", "In no other take", numeric: true),
    column("note", "Note"),
  ]
  live rows = log_rows(session.film.script, outlook.cards)
  live log = data_table.table(@rows, row => "{row.position}-{row.index}", @columns)

  <div class="take-log">
    <DataTable table={@log} label="Takes" empty="No takes yet. Draw one beside the script.">
      view cell(row, field) {
        match field {
          "name" => <button class="link" on.click={forms.open(:logged_take(lane_of(row)))}>
            {row.name}
          </button>
          "card" => <CardTag row={row}/>
          else => "{@log.cell_text(row, field)}"
        }
      }
    </DataTable>
  </div>
}

fn lane_of(row: LogRow) -> Lane { Lane { scene: row.position, index: row.index } }

view CardTag(row: LogRow) {
  clip = session.film.take_in(lane_of(row))

  <span class="ink-{ink(clip.slate.card)}" class.lost={not has_place(clip, outlook.cards)}>
    <span class="card-tag">{row.card}</span>
  </span>
}
