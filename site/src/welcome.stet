// What a visitor sees, whichever address they open.
import icons { Icon }
import ../../share/task { Kind }
import ./sign_in { SignInForm }
import ./tiles { Stroke, icon_for }

// The picture's squares. Those with no kind are ticked off.
const picture: [Kind?] = [
  none, :making, :writing, :reading, none, :presenting, :investigating, :solving, none,
]

pub view Welcome() {
  <main class="welcome">
    <div class="stack">
      <div class="board is-approved" aria-hidden="true">
        <Stroke line={:falling_diagonal}/>
        for square, pictured in picture key square {
          if pictured is some(kind) {
            <span class="tile kind-{kind.name}"><Icon name={icon_for(kind)}/></span>
          } else {
            <span class="tile is-approved"><Icon name={icons.check}/></span>
          }
        }
      </div>
      <h1>"Three in a Row"</h1>
      <p class="brief">
        "Homework that you choose. Pick a row, a column or a diagonal, and get its three tasks approved."
      </p>
    </div>
    <SignInForm/>
  </main>
}
