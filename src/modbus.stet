// The Modbus TCP wire format. A frame is a header and then a body, which the standard calls a PDU.

pub const header_size = 7

// These limits are the standard's.
const max_body_size = 253
const max_read_count = 125

pub type BodySize = Int where 1 <= it <= max_body_size
pub type ReadCount = Int where 1 <= it <= max_read_count

pub data Header { transaction: u16, unit: u8, body_size: BodySize }

pub data Read { first: u16, count: ReadCount }

pub table Exception | code: u8 {
  illegal_function  | 0x01
  illegal_address   | 0x02
  illegal_value     | 0x03
  no_such_unit      | 0x0B
}

// Returns none if the bytes aren't a Modbus header.
pub fn parse_header(bytes: [u8]) -> Header? {
  claim never panics

  protocol = try bytes.be16(2)
  if protocol != 0 { return none }
  length = try bytes.be16(4)  // This counts the unit's byte as well as the body.
  Header {
    transaction: try bytes.be16(0),
    unit: try bytes.get(6),
    body_size: try BodySize.of(Int(length) - 1),
  }
}

pub fn parse_request(body: [u8]) -> Read {
  claim never panics

  match body {
    [0x04, ..] => parse_read(body[1..]) else fail Exception.illegal_value
    else => fail Exception.illegal_function
  }
}

fn parse_read(fields: [u8]) -> Read? {
  if fields.size != 4 { return none }
  Read { first: try fields.be16(0), count: try ReadCount.of(try fields.be16(2)) }
}

// ## Replies

pub fn read_reply(request: [u8], values: [u16]) -> List<u8> {
  var body: List<u8> = [request[0], u8(2 * values.size)]
  for value in values { body.put_be16(value) }
  body
}

pub fn exception_reply(request: [u8], exception: Exception) -> List<u8> {
  [request[0] | 0x80, exception.code]
}

pub fn frame(transaction: u16, unit: u8, body: [u8]) -> List<u8> {
  concat([transaction.be_bytes(), [0, 0], u16(body.size + 1).be_bytes(), [unit], body])
}
