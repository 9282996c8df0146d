import ./crown { Order, obey }

test "the king spends what really is poorest, whatever his people think" {
  var realm = Realm.new(1)
  _ = obey(edit realm, :mint(12, 100))
  for edit folk in realm.people { folk.beliefs = [150, 200] }
  _ = obey(edit realm, each(Order.pay(200), Order.repair(1)))
  expect realm.coinage.issues.map(issue => issue.at(:treasury)) == [900, 0]
}
