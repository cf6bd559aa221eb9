// Runs the built server at its top speed on the largest plant, with many clients on real sockets.
import exec
import io
import net
import settings
import tasks
import unix

const vessel_count = 247
const controller = 255

// Each vessel has a branch to itself, and is due for a fill within two simulated hours.
fn largest_layout() -> Text {
  branches = List.filled_by(vessel_count, i => {
    rating = `"capacity_litres":5000,"minimum_litres":4995,"boil_off_ml_per_day":100000`
    `{"chill_litres":1,"vessels":[{` + rating + `,"address":` + "{i + 1}" + `}]}`
  })

  room = `"room":{"cubic_metres":20000,"air_changes_per_hour":100}`
  `{` + room + `,"supply_litres_per_minute":5000,"branches":[` + branches.join(",") + `]}`
}

fn request(unit: Int, function: u8, first: u16, second: u16) -> List<u8> {
  concat([[0, 1, 0, 0, 0, 6, u8(unit), function], first.be_bytes(), second.be_bytes()])
}

fn receive(client: net.Conn, size: Int) -> List<u8> {
  var bytes = List<u8>()
  while bytes.size < size { bytes.extend(client.next() else panic("the server hung up")) }
  bytes
}

fn controller_input(client: net.Conn, register: u16) -> Int {
  client.add(request(controller, 0x04, register, 1))
  receive(client, 11).be16(9) else panic("the reply is short")
}

fn write(client: net.Conn, unit: Int, register: u16, value: u16) {
  frame = request(unit, 0x06, register, value)
  client.add(frame)
  if receive(client, frame.size) != frame { panic("a write wasn't confirmed") }
}

fn controller_counter(client: net.Conn, first: u16) -> Int {
  client.add(request(controller, 0x04, first, 2))
  receive(client, 13).be32(9) else panic("the reply is short")
}

fn poll_every_vessel(clients: [net.Conn]) {
  reply_size = 9 + 2 * 11
  requests = List.filled_by(vessel_count, i => request(i + 1, 0x04, 0, 11)).flat_map(each => each)
  for client in clients { client.add(requests) }
  for client in clients {
    replies = receive(client, vessel_count * reply_size)
    for index in 0..vessel_count {
      reply = replies[index * reply_size..]
      if reply[6] != index + 1 or reply.be16(11) != 50_000 {
        panic("a reply is for the wrong vessel")
      }

      if reply.be16(25) != 0 { panic("a vessel is below its minimum") }
    }
  }
}

// In a lockout, this gives each vessel three alarms at once, and a fourth when it runs low.
fn fill_the_log(client: net.Conn) {
  for (register, limit) in [(4, 1), (5, 1), (6, 1_440)] {
    write(client, controller, u16(register), u16(limit))
  }

  for unit in 1..=vessel_count {
    write(client, unit, 0, 1)
    write(client, unit, 2, 1)
    write(client, unit, 3, 63)
  }

  deadline = Clock.monotonic() + 10s
  while controller_counter(client, 16) <= 1_000 {
    if Clock.monotonic() > deadline { panic("the log didn't fill") }
    _ = tasks.sleep(200ms)
  }
}

fn poll_the_list_and_the_log(client: net.Conn) {
  for first in [500, 623] + List.filled_by(64, i => 1_000 + 125 * i) {
    client.add(request(controller, 0x04, u16(first), 125))
    _ = receive(client, 9 + 2 * 125)
  }
}

// The clock moves an hour at a time, so the measure may be one of those short.
fn check_the_pace(client: net.Conn) {
  began_at = controller_counter(client, 6)
  end = Clock.monotonic() + 10s
  while Clock.monotonic() < end {
    poll_the_list_and_the_log(client)
    _ = tasks.sleep(200ms)
  }

  if controller_counter(client, 6) - began_at < 9 * 3_600 { panic("the simulation fell behind") }
}

fn main() {
  program = Env.get("PROGRAM") else panic("PROGRAM isn't set")
  port = settings.port("PORT") else panic("PORT isn't set")
  io.save("largest.json", largest_layout())
  command = exec.any_program(program, [
    "--listen",
    "127.0.0.1:{port}",
    "--layout",
    "largest.json",
    "--speed",
    "3600",
  ])
  :started(server) = exec.start(command, exec.Start { output: :pipe, error: :inherit })
    else panic("the server didn't start")
  if Exec.stream(server, :output)?.next() is none { panic("the server didn't start") }

  var clients = List<net.Conn>()
  for _ in 0..100 { clients.push(net.connect("127.0.0.1", port)) }

  deadline = Clock.monotonic() + 45s
  while controller_input(clients[0], 9) < 2_000 {
    if Clock.monotonic() > deadline { panic("the vessels weren't filled") }
    poll_every_vessel(clients)
    _ = tasks.sleep(500ms)
  }

  write(clients[0], controller, 2, 5_000)
  if controller_input(clients[1], 3) != 2 { panic("the largest spill didn't lock the supply out") }

  fill_the_log(clients[0])
  check_the_pace(clients[0])

  // On Windows, :term is a kill.
  stopped = exec.stop(server, :term, 10s)
  if stopped is not :exited(0) and Process.system() is not :windows {
    panic("the server didn't stop cleanly")
  }
}
