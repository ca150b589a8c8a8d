// How far each student in the class has got.
import fields
import extra/data_table
import ../../../share/progress { Progress }
import ../../../src/classes { Account, Accounts }
import ../../../src/reviews { Standing }
import ../tiles { MiniBoard }
import ./account_details { DisabledBadge, Email }

data StudentRow {
  id: Text,
  name: Text,
  email: Text?,
  status: Text,
  line: Text,
  approved: Int,
  in_pile: Int,
}

StudentRow is fields.Fields

fn StudentRow.new(student: Standing, account: Account?) -> StudentRow {
  StudentRow {
    id: student.id,
    name: student.name,
    email: account?.email,
    status: status_of(student.progress).label,
    line: student.progress.line?.title else "",
    approved: student.progress.count_on_line(:approved),
    in_pile: student.progress.count_on_line(:waiting),
  }
}

table Status | label: Str    | tone: Literal {
  choosing   | "No line yet" | "warning"
  working    | "Working"     | "primary"
  complete   | "Complete"    | "success"
}

fn status_of(progress: Progress) -> Status {
  if progress.is_complete() {
    :complete
  } else if progress.line is none {
    :choosing
  } else {
    :working
  }
}

pub view Standings(board_id: Text, students: [Standing], accounts: Accounts) {
  live columns = [
    data_table.column("name", "Student", also_shows: ["email"]),
    data_table.column("status", "Status", filter: true),
    data_table.column("line", "Line"),
    data_table.column("approved", "Approved on it", numeric: true),
    data_table.column("in_pile", "To review", numeric: true),
  ]
  live table = data_table.table(
    students.map(student => StudentRow(student, accounts.get(student.id))),
    row => row.id,
    @columns,
    default_sort: "name",
    is_paged: false,
  )

  <dl class="stats">
    for status in Status.all {
      <div>
        <dt>{status.label}</dt>
        <dd>"{students.count(student => status_of(student.progress) == status)}"</dd>
      </div>
    }
  </dl>
  <div class="card stack">
    <data_table.Toolbar table={@table}/>
    <data_table.Table table={@table} label="Students" empty="Nobody has joined this class yet.">
      view cell(row, field) {
        progress = students.first_where(student => student.id == row.id)?.progress else return
        match field {
          "name" => <div>
            <a class="row-link" href="/boards/{board_id}/students/{row.id}">{row.name}</a>
            " " <DisabledBadge account={accounts.get(row.id)}/>
            <Email account={accounts.get(row.id)}/>
          </div>
          "status" => <span class="status {status_of(progress).tone}">{row.status}</span>
          "line" => <span class="row"><MiniBoard progress={progress}/>{row.line}</span>
          "approved" => "{row.approved} of 3"
          else => "{row.in_pile}"
        }
      }
    </data_table.Table>
    <p class="facts legend" aria-hidden="true">
      <span><span class="mini"><i class="is-mine"></i></span>"To do"</span>
      <span><span class="mini"><i class="is-waiting"></i></span>"Handed in"</span>
      <span><span class="mini"><i class="is-sent-back"></i></span>"Sent back"</span>
      <span><span class="mini"><i class="is-approved"></i></span>"Approved"</span>
    </p>
  </div>
}
