// The names that Undo goes back through, latest first.
fn names_undone(take drafting: Drafting) -> List<Text> {
  var names = List<Text>()
  while drafting.can_undo() {
    _ = drafting.revise(:undo)
    names.push(drafting.draft.name)
  }

  names
}

fn named_fenland() -> Drafting {
  var drafting = Drafting(Design.first())
  for name in ["F", "Fen", "Fenland"] { _ = drafting.revise(:rename(name)) }
  drafting
}

test "typing is one step until its visit ends" {
  var drafting = named_fenland()
  expect names_undone(drafting) == [""]
  drafting.end_visit()
  _ = drafting.revise(:rename("Fenlands"))
  expect names_undone(drafting) == ["Fenland", ""]
}

test "any other revision ends the visit, even one that changes nothing" {
  var drafting = named_fenland()
  _ = drafting.revise(:couple(1))
  _ = drafting.revise(:rename("Fenlands"))
  expect names_undone(drafting) == ["Fenland", ""]
}

test "typing that changes nothing doesn't begin a visit, so the next letter is still a step" {
  var drafting = named_fenland()
  drafting.end_visit()
  expect not drafting.revise(:rename("Fenland"))
  expect drafting.revise(:rename("Fenlan"))
  expect names_undone(drafting) == ["Fenland", ""]
}
