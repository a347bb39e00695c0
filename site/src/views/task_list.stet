// The mapping tasks, in order, and what they add up to.
import browser
import fields
import icons { Icon }
import router
import extra/data_table
import extra/data_table/pagination { Pagination }
import ../desk
import ../report
import ../rules/squares { SquareSize }
import ./showing
import ./words

const page_size = 8

data Row { name: Text, before: Text, after: Text, cells: Int, can_trace: Bool }

Row is fields.Fields

// The name of the task that's being pointed at, whose ground the map lights up.
var pointed_at: Text? = none

pub live previewed = if @pointed_at is some(name) { desk.task_named(name) } else { none }

pub view TaskList() {
  <section id="tasks" class="panel" aria-labelledby="tasks-title" tabindex="-1">
    <header>
      <h2 id="tasks-title">"Mapping tasks"</h2>
      <label>
        "Square size"
        <select value={desk.square_size} on.change={desk.set_square_size(value)}>
          for size in SquareSize.all { <option value={size.name}>"{size.km} km"</option> }
        </select>
      </label>
    </header>
    if desk.tasks.is_empty() {
      <p class="nothing">"There are no tasks, since no ground can be compared."</p>
    } else {
      <Totals/>
      <Pages/>
      <button class="download" on.click={download()}>
        <Icon name={icons.download}/>"Download the tasks"
      </button>
    }
  </section>
}

fn download() {
  page = "{window.origin}{router.url.cut('#').0}"
  Files.download(
    File([report.tasks_as_csv(desk.tasks, desk.current, page)], "tasks-{desk.event}.csv")
  )
}

view Totals() {
  live held = desk.tasks.sum(it => it.spots.size)
  live look_only = desk.tasks.sum(it => if it.can_trace() { 0 } else { it.spots.size })
  live left_out = desk.survey.spots - @held

  <p class="totals">
    <span>
      "{desk.tasks.size.with_noun("task", "tasks")} in {desk.task_squares.size.with_noun("square", "squares")}, with {words.square_km(@held)} of ground."
    </span>
    if @look_only > 0 {
      <span class="warning">"{words.square_km(@look_only)} is look only."</span>
    }
    if @left_out > 0 {
      <span class="muted">"{words.square_km(@left_out)} of your area is in no task."</span>
    }
  </p>
}

view Pages() {
  var query = data_table.Query { page_size }
  live rows = desk.tasks.map(it => Row {
    name: it.name(),
    before: it.before.name,
    after: it.after.name,
    cells: it.spots.size,
    can_trace: it.can_trace(),
  })

  live columns = [
    data_table.column("name", "Task", sortable: false),
    data_table.column("before", "Before", sortable: false),
    data_table.column("after", "After", sortable: false),
    data_table.column("cells", "Ground", sortable: false, numeric: true),
  ]
  live table = data_table.table(@rows, row => row.name, @columns, @query, on.query: @query = value)

  // A row that goes from under the pointer isn't told that it has left.
  task forget_old_rows {
    restart on @rows, @table.page_number

    @pointed_at = none
  }

  task turn_to_the_open_task {
    restart on desk.subject

    :task(open) = desk.subject else return
    if desk.tasks.find(open) is some(i) { @query.page = i / page_size + 1 }
  }

  <data_table.Table table={@table} label="Tasks" cards={false}>
    view row(index, row) {
      <data_table.TableRow
        table={@table}
        index={index}
        row={row}
        cell={Cell}
        on.pointermove={@pointed_at = row.id}
        on.pointerleave={@pointed_at = none}
      />
    }
  </data_table.Table>
  if @table.page_count > 1 {
    <Pagination
      label="Pages of tasks"
      page={@table.page_number}
      page_count={@table.page_count}
      on.change={@query.page = value}
    />
  }
}

view Cell(row: Row, field: Str) {
  match field {
    "name" => <span>
      <button
        class="link row-link"
        aria-label="Open {row.name}"
        aria-current={desk.subject is :task(open) and open.name() == row.name}
        on.click={showing.open_task(row.name)}
        on.focus={@pointed_at = row.name}
        on.blur={@pointed_at = none}
      >
        {row.name}
      </button>
      if not row.can_trace { " " <small class="look-only">"Look only"</small> }
    </span>
    "before" => "{row.before}"
    "after" => "{row.after}"
    else => "{words.square_km(row.cells)}"
  }
}
