// The register of everyone and everything that needs permission.
import avatar { Avatar }
import fields
import icons { Icon }
import extra/data_table { actions_column, column }
import ../figures
import ../rules/cast { Subject, SubjectId }
import ../rules/shot_time { time_text }
import ../state
import ../wording { permission_label }
import ./permission { PermissionMenu }
import ./subject_dialog

data ReleaseRow {
  id: SubjectId,
  name: Text,
  description: Text,
  permission: Text,
  seen: Int,
  heard: Int,
  shots: Text,
}

pub ReleaseRow is fields.Fields

fn row_for(id: SubjectId, subject: Subject) -> ReleaseRow {
  ReleaseRow {
    id,
    name: subject.name,
    description: subject.description,
    permission: permission_label(subject.kind, subject.permission),
    seen: figures.shots.sum(it => it.seconds_on(:seen(id))),
    heard: figures.shots.sum(it => it.seconds_on(:heard(id))),
    shots: figures.shots.filter(it => it.features(id)).map(it => "{it.number}").join(", "),
  }
}

pub view ReleasesScreen() {
  live rows = state.shoot.cast.map(row_for)
  live columns = [
    column("name", "Name", width: 300, cell_class: "wrap", also_shows: ["description"]),
    column("permission", "Permission", cell_class: "card-top"),
    column("shots", "In shots", sortable: false, cell_class: "wrap", searchable: false),
    column("seen", "Seen", searchable: false),
    column("heard", "Heard", searchable: false),
    actions_column("Edit"),
  ]
  live table = data_table.table(@rows, row => "{row.id}", @columns, is_paged: false)

  <section class="panel releases">
    <header>
      <h2>"Releases"</h2>
      <data_table.Search table={@table} label="Find someone"/>
    </header>
    <data_table.Table
      table={@table}
      label="Releases"
      empty="Nobody yet. Add people and music on the Log screen."
    >
      view cell(row, field) { <Cell row={row} field={field}/> }
    </data_table.Table>
  </section>
}

view Cell(row: ReleaseRow, field: Str) {
  match field {
    "name" => <span class="name">
      <Avatar name={row.name}/>
      <span><strong>{row.name}</strong>" "<small class="muted">{row.description}</small></span>
    </span>
    "permission" => if state.shoot.cast.get(row.id) is some(subject) {
      <PermissionMenu id={row.id} subject={subject}/>
    }
    "shots" => "{row.shots}"
    "seen" => if row.seen > 0 { "{time_text(row.seen)}" }
    "heard" => if row.heard > 0 { "{time_text(row.heard)}" }
    else => <button
      class="ghost icon small"
      aria-label="Edit {row.name}"
      on.click={subject_dialog.open(row.id)}
    >
      <Icon name={icons.pencil}/>
    </button>
  }
}
