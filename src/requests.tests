const cafe = Lookup { fact: :merchant_risk, subject: "cafe" }
const till = Lookup { fact: :device_age, subject: "till" }

fn Requests.start_all(edit self) -> List<Lookup> {
  var started = List<Lookup>()
  while @next_asker() is some(number) {
    if @start_lookup(number) is some(lookup) { started.push(lookup) }
  }

  started
}

test "a lookup is shared, and the newest purchase is served first" {
  var requests = Requests.new()
  requests.set_needs(1, [cafe, till])
  requests.set_needs(2, [till])
  expect requests.start_all() == [till, cafe]

  requests.set_needs(3, [till])
  expect requests.start_all().is_empty()
  expect requests.finish_lookup(till) == [1, 2, 3]
}

test "a lookup is wanted until its last asker has no use for it" {
  var requests = Requests.new()
  requests.set_needs(1, [cafe])
  requests.set_needs(2, [cafe])
  requests.set_needs(1, [])
  expect requests.is_wanted(cafe)

  requests.set_needs(2, [])
  expect not requests.is_wanted(cafe) and requests.start_all().is_empty()
  expect requests.needs.is_empty() and requests.askers.is_empty()
}

test "a lookup that brought nothing is started again after its rest, and after first tries" {
  var requests = Requests.new(), now = Clock.monotonic()
  requests.set_needs(2, [cafe])
  expect requests.start_all() == [cafe]
  requests.fail_lookup(cafe, until: now + 1s)

  // Neither a new look at the purchase nor a new asker cuts the rest short.
  requests.set_needs(2, [cafe])
  requests.set_needs(3, [cafe])
  requests.allow_retries(now + 999ms)
  expect requests.start_all().is_empty()

  requests.set_needs(1, [cafe, till])
  requests.allow_retries(now + 1s)
  expect requests.start_all() == [till, cafe]
}

test "a purchase that shared a failed try doesn't keep its turn for a first one" {
  var requests = Requests.new(), now = Clock.monotonic()
  for (number, lookup) in [(1, till), (2, cafe), (3, cafe)] { requests.set_needs(number, [lookup]) }
  expect requests.start_lookup(3) == cafe
  requests.fail_lookup(cafe, until: now)
  requests.allow_retries(now)
  expect requests.start_all() == [till, cafe]
}

test "a failure is forgotten once nobody wants the lookup" {
  var requests = Requests.new(), now = Clock.monotonic()
  requests.set_needs(1, [cafe])
  expect requests.start_all() == [cafe]

  has_failed_by_then = each(false, true)
  if has_failed_by_then { requests.fail_lookup(cafe, until: now + 1s) }
  requests.set_needs(1, [])
  requests.set_needs(2, [cafe])
  if not has_failed_by_then { requests.fail_lookup(cafe, until: now + 1s) }
  expect requests.start_all() == [cafe]

  // The old rest's end doesn't cut a new one short.
  requests.fail_lookup(cafe, until: now + 2s)
  requests.allow_retries(now + 1s)
  expect requests.start_all().is_empty()
}
