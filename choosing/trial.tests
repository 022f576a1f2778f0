import ../inference/knowledge { Knowledge }
import ../model/samples { knowing, letters, schema_with }

// Runs trials that offer a to d in order. For each, this gives the fields that were withheld, and
// then the conflicts so far.
fn trials(declarations: [Str], count: Size, steps: Size = 10_000) -> List<Text> {
  schema = schema_with(declarations)
  earlier: List<Knowledge> = [knowing(schema, "")]
  candidates = schema.ids_of(letters("abcd"))
  var audience = Audience.new(schema.fields, earlier), conflicts = Conflicts.new(candidates)
  var effort = Effort.new(steps), lines = List<Text>()
  for _ in 0..count {
    is_withheld = run_trial(edit audience, [false; 4], edit conflicts, edit effort)
    expect audience.members[0].knowledge.is_known == earlier[0].is_known
    lists = [candidates.filter(id => is_withheld[id])] + conflicts.all.keys()
    lines.push(lists.map(ids => schema.names_of(ids).join("")).join(" "))
  }

  lines
}

test "trials take turns at blaming the nearest fields and their sources" {
  expect trials(["a>b", "bc>x"], 2) == ["c bc", "c bc ac"]
}

test "a trial with no effort still finishes, but notes no conflicts" {
  expect trials(["ab>x", "cd>y"], 1) == ["bd ab cd"]
  expect trials(["ab>x", "cd>y"], 1, steps: 0) == ["bd"]
}
