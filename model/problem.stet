// Why a call was refused. A refused call changes nothing.
//
// A name that was never declared is always refused. If it were skipped, a misspelled field would
// break a chain, and a misspelled recipient would seem to have been given nothing.
pub type Problem =
  | unknown_field(Text)
  | duplicate_field(Text)
  | negative_value(Text)
  | determines_nothing(Text)
  | duplicate_sum(Text)
  // This names the sum, and the next two name the field.
  | no_parts(Text)
  | zero_weight(Text)
  | repeated_field(Text)
  | unknown_recipient(Text)
  | duplicate_recipient(Text)
  | would_expose(List<Text>)

Problem is Shown {
  fn text(self) -> Text {
    match self {
      :unknown_field(name) => "there's no field called \"{name}\""
      :duplicate_field(name) => "there's already a field called \"{name}\""
      :negative_value(name) => "the value of \"{name}\" can't be negative"
      :determines_nothing(name) => "the relationship \"{name}\" determines no fields"
      :duplicate_sum(name) => "there's already a sum called \"{name}\""
      :no_parts(name) => "the sum \"{name}\" has no parts"
      :zero_weight(name) => "the weight of \"{name}\" can't be 0"
      :repeated_field(name) => "a sum can't have \"{name}\" twice"
      :unknown_recipient(name) => "there's no recipient called \"{name}\""
      :duplicate_recipient(name) => "there's already a recipient called \"{name}\""
      :would_expose(secrets) => "the release would expose {secrets.join(", ")}"
    }
  }
}
