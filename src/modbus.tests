test "a header reads back" (transaction: u16, unit: u8, body_size: BodySize) {
  bytes = frame(transaction, unit, List.filled(body_size, u8(0)))
  expect parse_header(bytes[..header_size]) == Header { transaction, unit, body_size }
}

test "a header needs protocol 0, and a body of 1 to 253 bytes" {
  expect parse_header("GET / H") is none
  expect parse_header([0, 1, 0, 1, 0, 6, 1]) is none
  expect parse_header([0, 1, 0, 0, 0, each(0, 1, 255), 1]) is none
}

test "a read asks for 1 to 125 registers" {
  expect parse_request([0x04, 0, 8, 0, 125]) == :read(Read { bank: :input, first: 8, count: 125 })
  expect parse_request([0x03, 0, 8, 0, 1]) == :read(Read { bank: :holding, first: 8, count: 1 })
  expect parse_request([0x04, 0, 8, 0, each(0, 126)]) fails :illegal_value
  expect parse_request([0x04, 0, 8, 0]) fails :illegal_value
  expect parse_request([0x04, 0, 8, 0, 1, 0]) fails :illegal_value
}

test "a write has exactly the values that it counts" {
  expect parse_request([0x06, 0, 1, 1, 44]) == :write(Write { first: 1, values: [300] })
  expect parse_request([0x10, 0, 0, 0, 2, 4, 0, 1, 1, 44])
    == :write(Write { first: 0, values: [1, 300] })
  expect parse_request([0x06, 0, 1, 1]) fails :illegal_value
  expect parse_request([0x10, 0, 0, 0, 0, 0]) fails :illegal_value
  expect parse_request([0x10, 0, 0, 0, 2, each(2, 4), 0, 1]) fails :illegal_value
}

expect parse_request([0x01, 0, 0, 0, 1]) fails :illegal_function
