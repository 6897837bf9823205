// These tests break each rule in `State.rules` on purpose. The mutations never do, so nothing else
// would notice if a rule were weakened or removed.

// Returns whether the rules let `user_id` make this edit, starting from a State with one home.
fn is_allowed(user_id: Str, role: Role, make_edit: fn(edit State)) -> Bool {
  var before = State {}
  before.homes.insert("lodge", Home { name: "Lodge" })
  var after = copy before, tx = saved_state.fake_tx(user_id, Moment.epoch(), role.rank())
  make_edit(edit after)
  saved_state.run_rules(before, after, edit tx)
  tx.broken_rule is none
}

test "only the office can set someone else's name" {
  expect is_allowed("ann", :resident, db => db.names.put("ann", "Ann"))
  expect not is_allowed("bo", each(:resident, :handyman), db => db.names.put("ann", "Ann"))
  expect is_allowed("bo", :office, db => db.names.put("ann", "Ann"))
}

test "only the office changes the homes" {
  (role, id) = (each(Role.all), each("lodge", "villa"))
  expect is_allowed("bo", role, db => db.homes.put(id, Home { name: "Villa" })) == (role is :office)
}
