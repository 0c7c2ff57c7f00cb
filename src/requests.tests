const cafe = Lookup { fact: :merchant_risk, subject: "cafe" }
const till = Lookup { fact: :device_age, subject: "till" }

fn Requests.start_all(edit self) -> List<Lookup> {
  var started = List<Lookup>()
  while @next_asker() is some(number) {
    if @start_for(number) is some(lookup) { started.push(lookup) }
  }

  started
}

test "a lookup is shared, and the newest purchase is served first" {
  var requests = Requests.new()
  requests.set_needs(1, [cafe, till])
  requests.set_needs(2, [till])
  expect requests.start_all() == [till, cafe]

  requests.set_needs(3, [till])
  expect requests.start_all().is_empty()
  expect requests.finish(till) == [1, 2, 3]
}

test "a lookup is wanted until its last asker has no use for it" {
  var requests = Requests.new()
  requests.set_needs(1, [cafe])
  requests.set_needs(2, [cafe])
  requests.set_needs(1, [])
  expect requests.is_wanted(cafe)

  requests.set_needs(2, [])
  expect not requests.is_wanted(cafe) and requests.start_all().is_empty()
  expect requests.needs.is_empty() and requests.askers.is_empty()
}

test "a lookup that brought nothing is started again" {
  var requests = Requests.new()
  requests.set_needs(1, [cafe])
  expect requests.start_all() == [cafe]
  expect requests.finish(cafe) == [1]
  expect requests.start_all() == [cafe]
}
