// Handles one connection: it reads each frame, and sends the reply.
import error
import net
import server/listener
import server/rules
import ./modbus { Exception }
import ./registers
import ./state { database }

pub const options: listener.Options = listener.Options {
  idle_timeout: 1h,  // Monitoring software may poll only a few times an hour.
  request_read_timeout: 30s,
  shutdown_timeout: 4s,

  // A transaction id can look like the start of TLS or STUN, which the listener would hang up on.
  // Those protocols and HTTP still get nowhere, since none of them begins with a Modbus header.
  http: true,
}

pub fn handle_connection(edit connection: listener.Connection) {
  // It writes only what the client's latest frame asked for, so it never makes up a reset.
  claim before save_write(unit, written) {
    last modbus.parse_header returned some(asked)
      and asked.unit == unit
      and last modbus.parse_request(body) returned :write(written)
      and last listener.Connection.read_exact returned body
  }

  loop {
    connection.mark_idle()  // A shutdown doesn't wait for a connection that is between requests.

    // After a bad header, there's no telling where the next frame begins.
    header = modbus.parse_header(connection.read_exact(modbus.header_size)) else return
    request = connection.read_exact(header.body_size)
    reply = respond(edit connection, header.unit, request) catch Exception(exception) {
      modbus.exception_reply(request, exception)
    }

    connection.send(modbus.frame(header.transaction, header.unit, reply))
  }
}

// Modbus has no message for the end of a connection.
pub fn send_goodbye(_socket: net.Conn, _reason: listener.EndReason) {}

fn respond(edit connection: listener.Connection, unit: u8, request: [u8]) -> List<u8> {
  // A read's reply holds the values of the registers that it asked for.
  claim if succeeds and modbus.parse_request(request) returns :read(asked) {
    last registers.read(_, _, unit, asked) returned values and modbus.holds_values(result, values)
  }

  match modbus.parse_request(request) {
    :read(read) => {
      saved = database.state()
      modbus.read_reply(request, registers.read(saved.plant, saved.alarms, unit, read))
    }
    :write(write) => {
      connection.flush()  // Earlier replies may be held back, and mustn't wait for the disk.
      save_write(unit, write)
      modbus.write_reply(request)
    }
  }
}

// Writes all of the registers or none, and waits until that's on disk.
fn save_write(unit: u8, write: modbus.Write) {
  claim before state.State.write(_, target, written) { target == unit and written == write }

  database.change(
    rules.no_caller(),
    (saved, _) => saved.write(unit, write),
  ) catch error.Error(failure) {
    Log.line("can't save a write: {failure}")
    fail Exception.device_failure
  }
}
