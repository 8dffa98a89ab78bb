import ../plan { Step }

const adding = Step { name: "add", adds: ["f"] }
const needing = Step { name: "need", needs: ["f"] }
const avoiding = Step { name: "avoid", needs_absent: ["f"] }
const removing = Step { name: "remove", removes: ["f"] }
const borrowing = Step { name: "borrow", needs: ["f"], removes: ["f"], adds: ["f"] }

fn do_clash(one: Step, other: Step) -> Bool {
  clashes = Clashes.of(Plan { steps: [one, other], goal: [] })
  expect clashes.has(0, 1) == clashes.has(1, 0)
  clashes.has(0, 1)
}

test "a step that lists a fact to remove clashes with one that adds or needs it" {
  expect do_clash(each(removing, borrowing), each(adding, needing, borrowing))
}

test "no other steps clash" {
  expect not do_clash(each(adding, needing, avoiding), each(adding, needing, avoiding))
  elsewhere = Step { name: "borrow another", needs: ["g"], removes: ["g"], adds: ["g"] }
  expect not do_clash(removing, each(removing, avoiding, elsewhere))
}
