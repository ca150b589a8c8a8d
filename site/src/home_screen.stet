// The first screen.
import widgets/toasts
import ../../src/account
import ../../src/classes
import ../../src/home
import ./layout { Field, Shell }
import ./teacher/classes_list { ClassesList }

view HomeScreen() at "/" in Shell {
  live is_teacher = await Server.account.is_teacher()
  live taught = await Server.home.teaching()

  <main class="flow">
    if @is_teacher { <ClassesList taught={@taught}/> } else { <JoinForm/> }
  </main>
}

view JoinForm() {
  <form
    class="join"
    key={1}
    on.submit={
      await Server.classes.join(form)
      form.reset()
      toasts.show("You're in the class.", kind: :success)
    }
  >
    <Field
      label="Class code"
      name="code"
      placeholder="ABCD-2345"
      required
      autocomplete="off"
      autocapitalize="characters"
    />
    <button>"Join the class"</button>
  </form>
}
