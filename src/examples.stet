// Problems that a lecturer can begin with, which between them show each kind of answer.
import server/backend { Staff, Tx }
import ./state { Exercise, Problem, State }
import ./typed

data Example { title: state.Title, instructions: state.Instructions, rows: List<Text> }

const examples: List<Example> = [
  Example {
    title: "Two lines",
    instructions: "Find where these two lines cross.",
    rows: ["2 4 10", "3 5 13"],
  },
  Example {
    title: "A zero in the corner",
    instructions: "The first row can't give you a leading 1 for x. Which move can?",
    rows: ["0 2 1 7", "1 1 1 6", "2 -1 3 9"],
  },
  Example {
    title: "Fractions all the way",
    instructions: "Keep every number exact. 0.33 isn't 1/3.",
    rows: ["1/2 1/3 1", "3 -4 -3"],
  },
  Example {
    title: "Three planes, one line",
    instructions: "Simplify as far as you can. What does the last row tell you?",
    rows: ["1 2 -1 3", "2 5 1 7", "3 7 0 10"],
  },
  Example {
    title: "Do they ever meet?",
    instructions: "Keep going into the last column if you have to.",
    rows: ["1 -1 2 4", "2 1 1 5", "4 -1 5 10"],
  },
]

// They're added hidden, and only to an empty list, so two lecturers can't both add them.
export mutation add(_: Staff, edit db: State, edit tx: Tx) {
  if db.problems.size() > 0 { return }
  for example in examples {
    matrix = typed.table(example.rows.map(row => row.words().list().map(word => Text(word))))
    exercise = Exercise { title: example.title, instructions: example.instructions, matrix }
    db.problems.insert(tx.new_id(), Problem { exercise })
  }
}
