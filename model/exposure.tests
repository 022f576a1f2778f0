import ./samples { letters, schema_with }

// The secret x follows from a and b, and y from a, c and d. The field a is sent to the recipient R.
// A view is written as "PR", and what someone has as "Pbc". This gives the viewers who are found,
// and then each secret with its learner.
fn exposure_for(views: [Str], holdings: [Str]) -> Text {
  schema = schema_with(["ab>x", "acd>y"])
  var history = History.new()
  for name in letters("RPQS") { history.add_recipient(name) }
  for view in views { history.add_viewer(view[..1], view[1..]) }
  for has in holdings {
    history.record(history.id_of(has[..1]), schema.ids_of(letters(has[1..])))
  }

  var earlier = Knowledge.new(schema.rules)
  _ = earlier.learn(history.available_to(0).map(receipt => receipt.field))
  exposure = exposure_of(schema, history, 0, earlier, schema.ids_of(["a"]))
  var text = exposure.viewers.map(viewer => history.recipients[viewer].name).join("")
  for secret, viewer in exposure.learners {
    text.add(" {schema.fields[secret].name}:{history.recipients[viewer].name}")
  }

  text
}

test "a viewer can complete a secret with their own fields, or those of others whom they see" {
  expect exposure_for(["PR"], ["Pb"]) == "P x:P"
  expect exposure_for(["PR", "PQ"], ["Rc", "Qd"]) == "P y:P"
  expect exposure_for(["PR", "QP"], ["Pc", "Qd"]) == "Q y:Q"
}

test "someone who's only seen learns nothing, and two viewers don't pool their fields" {
  expect exposure_for(["RP"], ["Pc", "Qb"]) == ""
  expect exposure_for(["PR", "QR"], ["Pc", "Qd"]) == ""
}

test "what two viewers both see counts for each of them" {
  expect exposure_for(["PR", "QR", "PS", "QS"], ["Sb"]) == "QP x:Q"
}

test "a secret that one viewer already knows is still kept from the others" {
  expect exposure_for(["PR"], ["Pbx"]) == ""
  expect exposure_for(["PR", "QP"], ["Pb", "Qx"]) == "P x:P"
  expect exposure_for(["PR", "QR", "SR"], ["Pb", "Qbx", "Sb"]) == "SP x:S"
}

test "a viewer is left out if they'd only learn what the one whom they see would" {
  expect exposure_for(["PR"], ["Rb"]) == ""
  expect exposure_for(["PR", "QP"], ["Pb", "Qc"]) == "P x:P"
}
