// Small schemas for the tests of private modules, in which each name is one letter.
import ../inference/knowledge { Knowledge }
import ./schema { Field, Part, Schema }

pub fn letters(text: Str) -> List<Text> { text.char_list().map(letter => "{letter}") }

// The fields are a to f, each worth one more than the last, and the secrets are x and y. A sum is
// written as "a=bx", an equation as "abx" and a relationship as "ab>x".
pub fn schema_with(declarations: [Str], value_of_a: Int = 1) -> Schema {
  var schema = Schema.new()
  for at, name in letters("abcdefxy") {
    schema.add_field(Field { name, is_secret: name >= "x", value: value_of_a + at })
  }

  for each in declarations {
    if each.cut('=') is (total, some(parts)) {
      schema.add_sum(each, total, letters(parts).map(field => Part { field }))
    } else if each.cut('>') is (from, some(to)) {
      schema.add_relationship(each, letters(from), letters(to))
    } else {
      schema.add_equation(each, letters(each))
    }
  }

  schema
}

// Returns all that follows from the fields.
pub fn knowing(schema: Schema, fields: Str) -> Knowledge {
  from schema

  var knowledge = Knowledge.new(schema.rules)
  _ = knowledge.learn(schema.ids_of(letters(fields)))
  knowledge
}
