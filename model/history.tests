// Each recipient has been given one field, whose id is ten more than their own.
fn history_of(names: [Text]) -> History {
  var history = History.new()
  for id, name in names {
    history.add_recipient(name)
    history.record(id, [10 + id])
  }

  history
}

fn History.fields_for(self, name: Str) -> List<Size> {
  @available_to(@id_of(name)).map(receipt => receipt.field)
}

test "releases to one recipient add up, and nobody else has them" {
  var history = history_of(["ann", "bo"])
  history.record(0, [3, 10])
  expect history.fields_for("ann") == [10, 3]
  expect history.fields_for("bo") == [11]
}

test "groups that overlap share everything, even what was released before they formed" {
  var history = history_of(["ann", "bo", "cy", "di"])
  history.add_group(["ann", "bo"])
  history.add_group(["cy", "bo"])
  history.add_group([])
  expect history.fields_for("ann") == [10, 11, 12]
  expect history.fields_for("cy") == [12, 11, 10]
  expect history.fields_for("di") == [13]
}

test "a viewer has what those whom they see have, through groups too, and gives them nothing" {
  var history = history_of(["ann", "bo", "cy", "di"])
  history.add_group(["di", "ann"])
  history.add_viewer("ann", "bo")
  history.add_group(["bo", "cy"])
  expect history.fields_for("di") == [13, 10, 11, 12]
  expect history.fields_for("bo") == [11, 12]
}

// Each is written as "viewer>seen".
fn History.views_for(self, name: Str) -> List<Text> {
  views = @viewers_of(@id_of(name))
  views.map(view => "{@recipients[view.viewer].name}>{@recipients[view.seen].name}")
}

test "a recipient's viewers are found depth first and once each, through groups and cycles" {
  var history = history_of(["ann", "bo", "cy", "di", "ed"])
  history.add_viewer("ed", "ann")
  history.add_viewer("bo", "ann")
  history.add_group(["bo", "cy"])
  history.add_viewer("di", "cy")
  history.add_viewer("bo", "di")
  expect history.views_for("ann") == ["bo>ann", "cy>bo", "di>cy", "ed>ann"]
  expect history.views_for("di") == ["bo>di", "cy>bo"]
  expect history.views_for("ed") == []
}

test "seeing oneself, or the same recipient again, changes nothing" {
  var history = history_of(["ann", "bo"])
  history.add_viewer("ann", "bo")
  before = copy history
  history.add_viewer("ann", each("ann", "bo"))
  expect history == before
}

test "a recipient has to be declared, and only once" {
  var history = history_of(["ann", "bo"])
  before = copy history
  expect history.id_of("Ann") fails :unknown_recipient("Ann")
  expect history.add_recipient("ann") fails :duplicate_recipient("ann")
  expect history.add_group(["ann", "bo", "cy"]) fails :unknown_recipient("cy")
  expect history.add_viewer("di", "cy") fails :unknown_recipient("di")
  expect history.add_viewer("ann", "cy") fails :unknown_recipient("cy")
  expect history == before
}
