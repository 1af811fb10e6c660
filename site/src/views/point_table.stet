// The editor's table, where any point's figures can be typed.
import fields
import icons { Icon }
import extra/data_table
import ../rules/draft { Draft, Part }
import ../rules/limits { Fault, count_limit }
import ./figure_field { FigureField }

// A row only names its point, and its fields read the draft.
data PointRow { point: Int }
PointRow is fields.Fields

const columns = [
  data_table.column("point", "Point", sortable: false),
  data_table.column("x", "x", sortable: false, has_data: false),
  data_table.column("y", "y", sortable: false, has_data: false),
  data_table.column("radius", "Radius", sortable: false, has_data: false),
  data_table.column("banking", "Banking", sortable: false, has_data: false),
  data_table.actions_column("Add or remove", width: 68),
]

// `marked` has the points that are at fault.
pub view PointTable(edit draft: Draft, faults: [Fault], marked: [Int]) {
  var query = data_table.Query { page_size: count_limit.most }
  live count = @draft.blueprint.points.size
  live rows = List.filled_by(@count, point => PointRow { point })
  live table =
    data_table.table(@rows, row => "{row.point}", columns, @query, on.query: @query = value)

  <data_table.Table
    table={@table}
    label="Points"
    empty="Type some points in the text below."
    cards={false}
    class="points"
  >
    view cell(row, field) {
      if row.point >= @count { return }
      if field == "point" {
        <span class="point-number" class.at-fault={marked.has(row.point)}>"{row.point + 1}"</span>
      } else if Part.from_name(field) is some(part) {
        <FigureField
          draft={edit @draft}
          figure={:of_point(row.point, part)}
          is_at_fault={faults.has(fault_of(row.point, part))}
          aria-label="Point {row.point + 1}’s {part.title}"
        />
      } else {
        <PointButtons draft={edit @draft} point={row.point}/>
      }
    }
  </data_table.Table>

  // Only text can give a circuit too many points.
  if @table.page_count > 1 { <data_table.Footer table={@table}/> }
}

fn fault_of(point: Int, part: Part) -> Fault {
  match part {
    :x | :y => :place(point)
    :radius => :radius(point)
    :banking => :banking(point)
  }
}

view PointButtons(edit draft: Draft, point: Int) {
  live count = @draft.blueprint.points.size

  <button
    class="ghost icon small"
    aria-label="Add a point after point {point + 1}"
    disabled={@count >= count_limit.most}
    on.click={@draft.add_point(point)}
  >
    <Icon name={icons.plus}/>
  </button>
  <button
    class="ghost icon small"
    aria-label="Remove point {point + 1}"
    disabled={@count <= count_limit.least}
    on.click={@draft.remove_point(point)}
  >
    <Icon name={icons.x}/>
  </button>
}
