// Filling in a board. The nine tasks are laid out as students will see them.
import drafts
import editing { Draft }
import router
import ../../../share/task { Kind, Task }
import ../../../src/boards
import ../layout { BackLink, Field, Shell }
import ./places { CapacityWarning }

view EditorScreen(id: Text) at "/boards/{id}/edit" in Shell {
  live board = await Server.boards.overview(id)
  var draft = Draft.of(@board.plan)

  <title>"Edit {@board.plan.title}"</title>
  <main class="flow">
    <BackLink href="/boards/{id}" label={@board.plan.title}/>
    <h1>"Edit the board"</h1>
    <form
      class="editor"
      edits={edit @draft}
      key={id}
      on.submit={
        await Server.boards.update(id, form)
        router.push("/boards/{id}")
      }
    >
      <drafts.Autosave name="board"/>
      <div class="columns">
        <Field label="Title" value={edit @draft.title} required/>
        <Field label="Due (optional)" type="datetime-local" value={edit @draft.due}/>
      </div>
      <div>
        <label>
          "Introduction (optional)" <textarea value={edit @draft.introduction}></textarea>
        </label>
      </div>
      <div class="task-forms">
        for square, _ in @draft.tasks key square {
          <TaskFields
            number={square + 1}
            draft={edit @draft.tasks[square]}
            taken={@board.taken[square]}
          />
        }
      </div>
      <footer>
        <CapacityWarning
          limits={@draft.tasks.map(it => it.places.value())}
          class_size={@board.class_size}
        />
        <button
          type="button"
          on.click={
            form.reset()
            router.push("/boards/{id}")
          }
        >
          "Cancel"
        </button>
        <button class="primary">"Save"</button>
      </footer>
    </form>
  </main>
}

view TaskFields(number: Int, edit draft: Draft<Task>, taken: Int) {
  <div class="card stack" role="group" aria-label="Task {number}">
    <div>
      <input
        class="task-title"
        aria-label="Name of task {number}"
        placeholder="Task {number}"
        value={edit @draft.title}
      />
    </div>
    <div>
      <textarea
        aria-label="Instructions for task {number}"
        placeholder="What should they do, and what should they write?"
        value={edit @draft.instructions}
      ></textarea>
    </div>
    <div class="task-numbers">
      <label>
        "Kind"
        <select aria-label="Kind of task {number}" value={edit @draft.kind}>
          for kind in Kind.all { <option value={kind.name}>{kind.label}</option> }
        </select>
      </label>
      <Field
        label="Minutes"
        aria-label="Minutes for task {number}"
        inputmode="numeric"
        value={edit @draft.minutes}
        required
      />
      <Field
        label="Places"
        aria-label="Places on task {number}"
        inputmode="numeric"
        placeholder="No limit"
        value={edit @draft.places}
      />
    </div>
    <div>
      <input
        aria-label="Needs of task {number}"
        placeholder="Materials or class time needed"
        value={edit @draft.needs}
      />
    </div>
    if taken > 0 {
      <small class="muted">"{taken.with_noun("student has", "students have")} a place."</small>
    }
  </div>
}
