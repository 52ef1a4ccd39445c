// The marks of a finished shot, for mending a tap that was late, wrong or missed.
import fields
import icons { Icon }
import extra/data_table { actions_column, column }
import ../rules/shot { Mark, Shot }
import ../state
import ../wording { span_text, track_name }
import ./mark_dialog { MarkDialog }

data MarkRow { index: Int, from: Int, to: Int, what: Text, note: Text }
pub MarkRow is fields.Fields

type Editing = adding | changing(Mark)

pub view MarkTable(shot: Shot, playhead: Int) {
  var editing: Editing? = none

  live rows = List.filled_by(shot.marks.size, index => row_for(index, shot.marks[index]))
  live columns = [
    column("what", "What", cell_class: "wrap"),
    column("from", "When"),
    column("note", "Note", cell_class: "wrap"),
    actions_column("Edit"),
  ]
  live table =
    data_table.table(@rows, row => "{row.index}", @columns, default_sort: "from", is_paged: false)

  <div>
    <button on.click={@editing = :adding}><Icon name={icons.plus}/>"Add a missed mark"</button>
  </div>
  <data_table.Table
    table={@table}
    label="Marks"
    empty="Nothing was logged in this shot."
    class="mark-table"
  >
    view cell(row, field) {
      match field {
        "what" => "{row.what}"
        "from" => "{span_text(row.from, row.to)}"
        "note" => "{row.note}"
        else => <button
          class="ghost icon small"
          aria-label="Edit {row.what}, {span_text(row.from, row.to)}"
          on.click={@editing = :changing(shot.marks[row.index])}
        >
          <Icon name={icons.pencil}/>
        </button>
      }
    }
  </data_table.Table>
  if @editing is some(editing) {
    <MarkDialog
      shot={shot}
      original={if editing is :changing(mark) { mark } else { none }}
      playhead={playhead}
      on.close={@editing = none}
    />
  }
}

fn row_for(index: Int, mark: Mark) -> MarkRow {
  MarkRow {
    index,
    from: mark.from,
    to: mark.to,
    what: track_name(state.shoot.cast, mark.track),
    note: mark.note,
  }
}
