// A finished board for a teacher to start from. The center and two edges have limited places, which
// leaves two lines that are always open.
import ../share/task { BoardTitle, Plan, Task, Tasks }

pub fn plan(title: BoardTitle) -> Plan {
  Plan {
    title,
    introduction: "Show what you've learned about how living things depend on each other.",
    tasks,
  }
}

const tasks: Tasks = [
  Task {
    id: 0,
    title: "Food web poster",
    instructions: "Draw a food web with at least eight living things. Explain what would change if one of them disappeared.",
    kind: :making,
    minutes: 30,
  },
  Task {
    id: 1,
    title: "Bottle terrarium",
    instructions: "Build a sealed terrarium. Describe its layers, and predict how it will look in a month.",
    kind: :making,
    minutes: 45,
    places: 3,
    needs: "A terrarium kit",
  },
  Task {
    id: 2,
    title: "Diary of a worm",
    instructions: "Write a day in the life of a decomposer. Use five words from our vocabulary list.",
    kind: :writing,
    minutes: 20,
  },
  Task {
    id: 3,
    title: "Wolves of Yellowstone",
    instructions: "Read about the return of the wolves. Trace three changes that they caused.",
    kind: :reading,
    minutes: 25,
  },
  Task {
    id: 4,
    title: "Pond water lab",
    instructions: "Find three organisms in a drop of pond water. Describe each one, and say what you think it eats.",
    kind: :investigating,
    minutes: 40,
    places: 2,
    needs: "A microscope at lunchtime",
  },
  Task {
    id: 5,
    title: "Two-minute talk",
    instructions: "Tell the class about an invasive species. Hand in your speaking notes.",
    kind: :presenting,
    minutes: 35,
    places: 4,
    needs: "A slot in Friday's class",
  },
  Task {
    id: 6,
    title: "Backyard census",
    instructions: "Count the living things in one square meter. Sort them into producers, consumers and decomposers.",
    kind: :investigating,
    minutes: 30,
  },
  Task {
    id: 7,
    title: "Energy pyramid",
    instructions: "A meadow stores 50,000 kJ. Work out how much reaches each level above it, and explain where the rest goes.",
    kind: :solving,
    minutes: 15,
  },
  Task {
    id: 8,
    title: "Letter to the mayor",
    instructions: "Argue for one change that would help wildlife in our town. Give two pieces of evidence.",
    kind: :writing,
    minutes: 25,
  },
]
