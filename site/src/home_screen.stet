// The first screen.
import ../../src/account
import ../../src/home
import ./layout { Shell }
import ./student/homework_list { FirstClass, HomeworkList }
import ./teacher/classes_list { ClassesList }

view HomeScreen() at "/" in Shell {
  live is_teacher = await Server.account.is_teacher()
  live taught = await Server.home.teaching()
  live learning = await Server.home.learning()

  <main class="flow">
    if @is_teacher { <ClassesList taught={@taught}/> }

    // A student who is made a teacher keeps the classes that they were in.
    if not @learning.classes.is_empty() {
      <HomeworkList learning={@learning}/>
    } else if not @is_teacher {
      <FirstClass/>
    }
  </main>
}
