// The first screen.
import icons { Icon }
import router
import widgets/dialog
import widgets/toasts
import ../../src/account
import ../../src/classes
import ./layout { Field, Shell }

view HomeScreen() at "/" in Shell {
  live is_teacher = await Server.account.is_teacher()
  live taught = await Server.classes.taught()
  var is_starting = false

  <main class="flow">
    <header>
      <h1>"Your classes"</h1>
      if @is_teacher {
        <button on.click={@is_starting = true}><Icon name={icons.plus}/>"New class"</button>
      }
    </header>
    for class in @taught {
      <section><h2><a href="/classes/{class.id}">{class.name}</a></h2></section>
    }
    <JoinForm/>
    if @is_starting { <NewClassDialog on.close={@is_starting = false}/> }
  </main>
}

view NewClassDialog(on.close) {
  <dialog.Dialog aria-label="Start a class" on.close={on.close()}>
    <form
      on.submit={
        id = await Server.classes.start(form)
        router.push("/classes/{id}")
      }
    >
      <h2>"Start a class"</h2>
      <Field label="Class name" name="name" placeholder="Science 7B" required autofocus/>
      <footer>
        <button type="button" on.click={on.close()}>"Cancel"</button>
        <button class="primary">"Start the class"</button>
      </footer>
    </form>
  </dialog.Dialog>
}

view JoinForm() {
  <form
    class="join"
    key={1}
    on.submit={
      await Server.classes.join(form)
      form.reset()
      toasts.show("You're in the class.", kind: :success)
    }
  >
    <Field
      label="Class code"
      name="code"
      placeholder="ABCD-2345"
      required
      autocomplete="off"
      autocapitalize="characters"
    />
    <button>"Join the class"</button>
  </form>
}
