fn is_accepted(plates: Str, stations: Str) -> Bool {
  json.try_decode<Gym>("\{\"plates\":[{plates}],\"stations\":[{stations}]}") is not none
}

const twenties = `{"weight":20,"count":4}`
const rack = `{"name":"rack","bar":20}`

test "a weight or a station can be listed only once" {
  expect is_accepted(twenties, rack)
  expect not is_accepted("{twenties},{twenties}", rack)
  expect not is_accepted(twenties, "{rack},{rack}")
}

test "a weight that isn't a positive number of hundredths is refused, and not rounded" {
  expect not is_accepted(twenties.replace("20", each("0", "-5", "0.125", "2000.01")), rack)
}

test "a station's name has to fit in a request" {
  expect not is_accepted(twenties, rack.replace("rack", each("", "a b", "a=b", "a\\n")))
}
