// Rules that say which facts follow from others. A fact is just a number, counted from 0.

// Whoever knows `needed` of the inputs can work out all of the outputs.
//
// "A and B determine C" needs all of its inputs. An equation has the same facts on both sides and
// needs all but one, so that a total of n parts is one rule and not n of them.
pub data Rule { inputs: List<Size>, needed: Size, outputs: List<Size> }

pub type Rules {
  pub readonly all: List<Rule>,
  // For each fact, the rules that have it as an input.
  pub readonly users: List<List<Size>>,
}

pub fn Rules.new() -> Rules { Rules { all: [], users: [] } }

pub fn Rules.fact_count(self) -> Size { @users.size }

pub fn Rules.add_fact(edit self) -> Size {
  @users.push([])
  @users.size - 1
}

pub fn Rules.add(edit self, take rule: Rule) {
  require rule.inputs.all(fact => fact < @users.size)
  require rule.outputs.all(fact => fact < @users.size)

  for fact in rule.inputs { @users[fact].push(@all.size) }
  @all.push(rule)
}
