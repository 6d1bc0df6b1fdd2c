// The first screen: a registrar's own cases, or all of them for a supervisor.
import icons { Icon }
import extra/data_table { FilterOption, Query }
import ../../share/case_details { Status }
import ../../src/account
import ../../src/calendar
import ../../src/case_list { CaseRow }
import ./case_forms { NewCaseDialog }
import ./case_screen { StatusBadge }
import ./layout { Shell }

view CasesScreen(
  edit search: Text = "",
  edit filter: Text = "",
  edit sort: Text = "",
  edit page: Int = 1,
  edit page_size: Int = 25,
) at "/" in Shell {
  live found = await Server.case_list.list(Query {
    search: @search,
    filter: @filter,
    sort: @sort,
    page: @page,
    page_size: @page_size,
  })

  live landmarks = await Server.calendar.list()
  live is_supervisor = await Server.account.is_supervisor()
  live query = Query {
    search: @search,
    filter: @filter,
    sort: @sort,
    page: @page,
    page_size: @page_size,
  }

  live table = data_table.table(
    @found.page.rows,
    row => row.id,
    columns(@is_supervisor),
    @query,
    default_sort: "-number",
    server_total: @found.page.total,
    is_loading: @found.page.query != @query,
    on.query: (@search, @filter, @sort, @page, @page_size) = value.parts(),
  )
  var is_opening = false

  <title>"Cases"</title>
  <header>
    <hgroup>
      <h1>
        if @is_supervisor { "The district's cases" } else { "Your cases" }
      </h1>
      <p>"Late registrations of births whose dates were never recorded."</p>
    </hgroup>
    <button class="primary" on.click={@is_opening = true}>
      <Icon name={icons.plus}/>"Open a case"
    </button>
  </header>
  if @is_supervisor and @landmarks.is_empty() {
    <p class="alert primary">
      <span>
        "An interview needs events and seasons to ask about. "
        <a href="/calendar">"Begin with the calendar"</a>
      </span>
    </p>
  }
  <div class="counts">
    for (status, count) in @found.counts key status {
      is_chosen = @filter == "status:{status.name}"
      <button
        class="plain"
        aria-pressed={is_chosen}
        on.click={@table.show(Query {}.with_filter("status", status.name, not is_chosen))}
      >
        <strong>"{count.with_commas()} "</strong>{status.label}
      </button>
    }
  </div>
  <data_table.DataTable
    table={@table}
    label="Cases"
    empty="There are no cases yet. Open one to begin an interview."
  >
    view cell(row, field) { <Cell row={row} field={field}/> }
  </data_table.DataTable>
  if @is_opening { <NewCaseDialog on.close={@is_opening = false}/> }
}

fn columns(is_supervisor: Bool) -> List<data_table.Column> {
  statuses = Status.all.map(status => FilterOption { value: status.name, label: status.label })
  [
    data_table.column("name", "Person", cell_class: "wrap"),
    data_table.column("status", "Status", options: statuses),
    data_table.column("estimate", "Estimate", sortable: false, cell_class: "wrap"),
    data_table.column(
      "registrar",
      "Registrar",
      sortable: false,
      hidden: not is_supervisor,
      cell_class: "wrap",
    ),
    data_table.column("number", "Case"),
  ]
}

view Cell(row: CaseRow, field: Str) {
  match field {
    "name" => <div>
      <a class="row-link" href="/cases/{row.id}">{row.name}</a>
      <small class="subline">{row.birthplace}</small>
    </div>
    "status" => <StatusBadge status={row.status}/>
    "estimate" => <div>
      <span class="summary">{row.estimate}</span>
      if row.disagreeing > 0 {
        <small class="subline">
          <span class="danger">
            {row.disagreeing.with_noun("answer disagrees", "answers disagree")}
          </span>
        </small>
      }
    </div>
    "registrar" => "{row.registrar}"
    else => "{row.number}"
  }
}
