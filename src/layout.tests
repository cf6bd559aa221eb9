fn standard_with(before: Str, after: Str) -> Layout? {
  json.try_decode<Layout>(json.encode(standard()).replace(before, after))
}

test "a layout that makes no sense is refused" {
  expect standard_with(`"address":9`, `"address":247`) is not none
  expect standard_with(`"address":9`, `"address":` + each("0", "1", "8", "248")) is none
  expect standard_with(`"minimum_litres":15`, `"minimum_litres":50`) is none
  expect json.try_decode<Layout>(`{"branches":[]}`) is none
  expect json.try_decode<Layout>(`{"branches":[{"chill_litres":1,"vessels":[]}]}`) is none
}
