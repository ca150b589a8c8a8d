// A class's code, students and name, for its teacher.
import avatar { Avatar }
import editing { Draft }
import locale
import router
import widgets/dialog
import widgets/toasts
import ../../../src/classes { Account, ClassName, Student }
import ../layout { BackLink, Field, Shell }
import ./account_details { DisabledBadge, Email, signs_in_as }

view ClassScreen(id: Text) at "/classes/{id}" in Shell {
  live details = await Server.classes.details(id)
  live accounts = await Server.classes.accounts(id)

  <title>{@details.name}</title>
  <main class="flow">
    <BackLink href="/" label="Classes and boards"/>
    <h1>{@details.name}</h1>
    <div class="columns class-columns">
      <section class="wide">
        <h2>{@details.students.size.with_noun("student", "students")}</h2>
        if @details.students.is_empty() {
          <p class="empty">"Students will appear here as they join."</p>
        }
        <ul class="list roster">
          for student in by_name(@details.students) {
            <StudentRow class_id={id} student={student} account={@accounts.get(student.id)}/>
          }
        </ul>
      </section>
      <div class="stack">
        <CodeCard class_id={id} code={@details.code}/>
        <Settings class_id={id} name={@details.name}/>
      </div>
    </div>
  </main>
}

fn by_name(take students: List<Student>) -> List<Student> {
  locale.sort_by(edit students, student => student.name)
  students
}

view StudentRow(class_id: Text, student: Student, account: Account?) {
  fn remove() {
    who = signs_in_as(student.name, account)
    in_piles = await Server.classes.squares_in_piles(class_id, student.id)
    warning = if in_piles > 0 {
      "{in_piles.with_noun("square that's", "squares that are")} waiting for your review will no longer be handed in, and may be late if handed in again. "
    } else {
      ""
    }

    detail = "{who}Their unfinished places are freed, and their work is kept. {warning}They can join again unless you change the code."
    if await dialog.confirm(
      "Remove {student.name}?",
      detail,
      accept: "Remove",
      is_destructive: true,
    ) {
      await Server.classes.remove_student(class_id, student.id)
    }
  }

  <li>
    <Avatar name={student.name}/>
    <div>
      <span>{student.name}</span> " " <DisabledBadge account={account}/>
      <Email account={account}/>
    </div>
    <button class="ghost small" aria-label="Remove {student.name}" on.click={await remove()}>
      "Remove"
    </button>
  </li>
}

view CodeCard(class_id: Text, code: Str) {
  <div class="card stack">
    <h2>"Class code"</h2>
    <p class="class-code">{code}</p>
    <p class="muted">"Students create an account on this site, and then type this code."</p>
    <button
      on.click={
        detail = "The old one stops working. Students who have joined stay in the class."
        if await dialog.confirm("Change the class code?", detail, accept: "Change it") {
          await Server.classes.change_code(class_id)
        }
      }
    >
      "Change the code"
    </button>
  </div>
}

view Settings(class_id: Text, name: ClassName) {
  var draft = Draft.of(name)

  fn delete() {
    if await dialog.confirm("Delete {name}?", accept: "Delete", is_destructive: true) {
      await Server.classes.delete(class_id)
      router.push("/")
    }
  }

  <form
    class="card"
    edits={edit @draft}
    key={class_id}
    on.submit={
      await Server.classes.rename(class_id, form)
      toasts.show("The class has been renamed.", kind: :success)
    }
  >
    <Field label="Class name" value={edit @draft} required/>
    <footer>
      <button type="button" class="ghost" on.click={await delete()}>"Delete class"</button>
      <button>"Rename"</button>
    </footer>
  </form>
}
