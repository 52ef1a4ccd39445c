// A shot's stretches, as a list that an editor can work from.
import fields
import extra/data_table { column }
import ../rules/clearance { Stretch }
import ../rules/frames { points_of }
import ../rules/review { Review }
import ../rules/shot_time { time_text }
import ../state
import ../wording { reasons, span_text }

data StretchRow {
  from: Int,
  to: Int,
  length: Int,
  is_cleared: Bool,
  waiting_on: Text,
  starred: Int,
  in_point: Text,
  out_point: Text,
}

pub StretchRow is fields.Fields

fn row_for(stretch: Stretch, points: (Text, Text)) -> StretchRow {
  StretchRow {
    from: stretch.from,
    to: stretch.to,
    length: stretch.length(),
    is_cleared: stretch.is_cleared(),
    waiting_on: reasons(state.shoot.cast, stretch.blockers, stretch.is_unwatched),
    starred: stretch.starred,
    in_point: points.0,
    out_point: points.1,
  }
}

pub view StretchTable(review: Review) {
  live points = points_of(state.shoot.rate, review)
  live rows = List.filled_by(@points.size, i => row_for(review.stretches[i], @points[i]))

  live point_columns: List<data_table.Column> = if review.shot.timecode is none {
    []
  } else {
    [column("in_point", "In", width: 108), column("out_point", "Out", width: 108)]
  }

  live columns = [column("span", "Stretch", width: 136, has_data: false)] + @point_columns + [
    column("is_cleared", "Status", width: 96, cell_class: "card-top"),
    column("waiting_on", "Waiting on", cell_class: "wrap"),
    column("length", "Length", width: 88),
    column("starred", "Starred", width: 88),
  ]
  live table = data_table.table(@rows, row => "{row.from}", @columns, is_paged: false)

  <data_table.Table table={@table} label="Stretches" class="stretch-table in-pane">
    view cell(row, field) {
      match field {
        "span" => "{span_text(row.from, row.to)}"
        "is_cleared" if row.is_cleared => <span class="badge success">"Cleared"</span>
        "is_cleared" => <span class="badge danger">"Blocked"</span>
        "waiting_on" => "{row.waiting_on}"
        "length" => "{time_text(row.length)}"
        "in_point" => "{row.in_point}"
        "out_point" => "{row.out_point}"
        else => if row.starred > 0 { "★ {time_text(row.starred)}" }
      }
    }
  </data_table.Table>
}
