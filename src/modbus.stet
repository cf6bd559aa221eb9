// The Modbus TCP wire format. A frame is a header and then a body, which the standard calls a PDU.

pub const header_size = 7

// These limits are the standard's.
const max_body_size = 253
const max_read_count = 125
const max_write_count = 123

pub type BodySize = Int where 1 <= it <= max_body_size
pub type ReadCount = Int where 1 <= it <= max_read_count

pub data Header { transaction: u16, unit: u8, body_size: BodySize }

// Input registers can only be read, and holding registers can be written too.
pub type Bank = input | holding

pub data Read { bank: Bank, first: u16, count: ReadCount }
pub data Write { first: u16, values: List<u16> }
pub type Request = read(Read) | write(Write)

// Returns none if the write doesn't cover this register.
pub fn Write.value_for(self, register: u16) -> u16? { @values.get(Int(register) - @first) }

pub fn Write.last(self) -> Int { @first + @values.size - 1 }

pub table Exception | code: u8 {
  illegal_function  | 0x01  // This also means that the server is in the wrong state.
  illegal_address   | 0x02
  illegal_value     | 0x03
  device_failure    | 0x04
  no_such_unit      | 0x0B
}

// Returns none if the bytes aren't a Modbus header.
pub fn parse_header(bytes: [u8]) -> Header? {
  claim never panics

  protocol = try bytes.be16(2)
  if protocol != 0 { return none }
  length = try bytes.be16(4)  // This counts the unit's byte as well as the body.
  Header {
    transaction: try bytes.be16(0),
    unit: try bytes.get(6),
    body_size: try BodySize.of(Int(length) - 1),
  }
}

pub fn parse_request(body: [u8]) -> Request {
  claim never panics

  // Only a write function gives a write, and its register and values are those on the wire.
  claim if succeeds and result is :write(write) {
    body[0] is 0x06 | 0x10 and body.be16(1) == write.first and every i, value in write.values {
      body.be16(if body[0] == 0x06 { 3 } else { 6 + 2 * i }) == value
    }
  }

  claim if succeeds and result is :read(read) {
    (body[0], read.bank) is (0x03, :holding) | (0x04, :input)
      and body.be16(1) == read.first
      and body.be16(3) == read.count
  }

  request = match body {
    [0x03, ..] => parse_read(:holding, body[1..])
    [0x04, ..] => parse_read(:input, body[1..])
    [0x06, ..] => parse_write_one(body[1..])
    [0x10, ..] => parse_write_many(body[1..])
    else => fail Exception.illegal_function
  }

  request else fail Exception.illegal_value
}

fn parse_read(bank: Bank, fields: [u8]) -> Request? {
  if fields.size != 4 { return none }
  :read(Read { bank, first: try fields.be16(0), count: try ReadCount.of(try fields.be16(2)) })
}

fn parse_write_one(fields: [u8]) -> Request? {
  if fields.size != 4 { return none }
  :write(Write { first: try fields.be16(0), values: [try fields.be16(2)] })
}

fn parse_write_many(fields: [u8]) -> Request? {
  count = Int(try fields.be16(2))
  byte_count = Int(try fields.get(4))
  if not (1 <= count <= max_write_count) { return none }
  if byte_count != 2 * count or fields.size != 5 + byte_count { return none }

  var values = List<u16>()
  for index in 0..count { values.push(try fields.be16(5 + 2 * index)) }
  :write(Write { first: try fields.be16(0), values })
}

// ## Replies

pub fn read_reply(request: [u8], values: [u16]) -> List<u8> {
  claim holds_values(result, values)

  var body: List<u8> = [request[0], u8(2 * values.size)]
  for value in values { body.put_be16(value) }
  body
}

// Both kinds of write are confirmed by repeating the function and its first two fields.
pub fn write_reply(request: [u8]) -> List<u8> { request[..5] }

pub fn exception_reply(request: [u8], exception: Exception) -> List<u8> {
  [request[0] | 0x80, exception.code]
}

pub fn frame(transaction: u16, unit: u8, body: [u8]) -> List<u8> {
  concat([transaction.be_bytes(), [0, 0], u16(body.size + 1).be_bytes(), [unit], body])
}

// ## Terms for claims

pub spec fn holds_values(reply: [u8], values: [u16]) -> Bool {
  reply.size == 2 + 2 * values.size
    and reply[1] == 2 * values.size
    and every i, value in values { reply.be16(2 + 2 * i) == value }
}
