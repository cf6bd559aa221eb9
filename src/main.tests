// These tests run the real main on a simulated network, disk and clock.
import codec
import json
import tasks
import server/scenarios {
  checkpoint, kill, power_loss, send_sigterm, set_disk_fault, start, wait, write_bytes,
}
import ./modbus
import ./sample_layouts { hall_with, in_room }

with scenarios

const controller = 255
const supply_register = 3
const reset_register = 0
const spill_register = 2
const acknowledge_register = 3
const locked_out = 2

fn with_server(speed: Int = 1, scenario: fn()) {
  scenarios.run(main, settings: ["--listen", "127.0.0.1:8090", "--speed", "{speed}"], scenario)
}

// The server runs at its top speed.
fn with_layout(chosen: Layout, scenario: fn()) {
  settings = ["--listen", "127.0.0.1:8090", "--speed", "3600", "--layout", "layout.json"]
  file = json.encode(chosen)
  scenarios.run(main, settings: settings, files: [("layout.json", file)], scenario)
}

fn hex(text: Str) -> List<u8> { codec.from_hex(text.replace(" ", "")) else panic("not hex") }

// Sends bytes on the named connection, which stays open, and returns what comes back.
fn send(connection: Str, bytes: [u8]) -> List<u8> { write_bytes(connection, bytes, 5s).bytes() }

// Sends a request of two fields, and returns the reply's body, which is empty if there wasn't one.
fn call(connection: Str, unit: u8, function: u8, first: u16, second: u16) -> List<u8> {
  body = concat([[function], first.be_bytes(), second.be_bytes()])
  reply = send(connection, modbus.frame(1, unit, body))
  if reply.is_empty() { [] } else { reply[modbus.header_size..] }
}

fn input(connection: Str, unit: u8, register: u16) -> Int {
  call(connection, unit, 0x04, register, 1).be16(2) else panic("the read failed")
}

fn inputs(connection: Str, unit: u8, first: u16, count: u16) -> List<Int> {
  reply = call(connection, unit, 0x04, first, count)
  List.filled_by(count, i => Int(reply.be16(2 + 2 * i) else panic("the read failed")))
}

fn holding(connection: Str, unit: u8, register: u16) -> Int {
  call(connection, unit, 0x03, register, 1).be16(2) else panic("the read failed")
}

// Returns whether the write was confirmed.
fn set(connection: Str, unit: u8, register: u16, value: u16) -> Bool {
  call(connection, unit, 0x06, register, value)
    == concat([[0x06], register.be_bytes(), value.be_bytes()])
}

// ## Connections and frames

test "one connection polls several vessels by address" {
  with_server(() => {
    requests = hex("0001 0000 0006 03 04 0001 0003") + hex("0002 0000 0006 07 04 0001 0001")
    expect send("monitor", requests)
      == hex("0001 0000 0009 03 04 06 0bb8 0384 0001") + hex("0002 0000 0005 07 04 02 01f4")
  })
}

test "a frame may arrive in pieces, with any transaction id" {
  with_server(() => {
    transaction = each("0001", "1603", "4745")  // These are how STUN, TLS and GET begin.
    request = hex("{transaction} 0000 0006 07 04 0001 0001")
    split = each(3, 9)
    expect send("monitor", request[..split]) == []
    expect send("monitor", request[split..]) == hex("{transaction} 0000 0005 07 04 02 01f4")
  })
}

test "a bad request gets its exception, and the connection stays open" {
  with_server(() => {
    expect send("monitor", hex("0001 0000 0002 01 11")) == hex("0001 0000 0003 01 91 01")
    expect send("monitor", hex("0002 0000 0006 01 04 ffff 0002")) == hex("0002 0000 0003 01 84 02")
    expect send("monitor", hex("0003 0000 0006 01 04 0000 0000")) == hex("0003 0000 0003 01 84 03")
    expect send("monitor", hex("0004 0000 0006 63 04 0000 0001")) == hex("0004 0000 0003 63 84 0b")
  })
}

test "another protocol is hung up on" {
  with_server(() => {
    bytes = concat(["POST / HTTP/1.1\r\n\r\n", hex("0001 0000 0006 01 04 0000 0001")])
    reply = write_bytes("browser", bytes, 5s)
    expect reply.bytes() == []
    expect reply.is_closed()
  })
}

test "a shutdown doesn't wait for an idle client" {
  with_server(() => {
    expect send("monitor", hex("0001 0000 0006 01 04 0000 0001")).size == 11
    since = checkpoint()
    send_sigterm()
    expect since.exit_codes() == [0]
    elapsed_ms = checkpoint().at - since.at
    expect elapsed_ms < 1000
  })
}

// ## Saving, failures and restarts

test "time passes at the chosen speed, and carries on from there after a power failure" {
  with_server(speed: 3_600, () => {
    wait(8.2s)
    expect input("before", 7, 0) == 490
    expect input("before", 7, 4) == 3_920

    power_loss()
    wait(1m)
    start([])
    expect input("after", 7, 4) == 3_920
  })
}

test "a write of several registers happens whole or not at all" {
  with_server(() => {
    expect send("a", hex("0001 0000 000b 01 10 0000 0002 04 0001 0000"))
      == hex("0001 0000 0003 01 90 03")
    expect holding("b", 1, 0) == 0

    expect send("a", hex("0002 0000 000b 01 10 0000 0002 04 0001 012c"))
      == hex("0002 0000 0006 01 10 0000 0002")
    expect holding("b", 1, 0) == 1
    expect holding("b", 1, 1) == 300
  })
}

test "while the disk is full, writes are refused and time stands still" {
  with_server(speed: 3_600, () => {
    set_disk_fault(:full)
    expect call("a", 7, 0x06, 0, 1) == [0x86, 0x04]
    wait(5s)
    expect holding("a", 7, 0) == 0
    expect input("a", 7, 0) == 500

    set_disk_fault(:ok)
    wait(5s)
    expect set("a", 7, 0, 1)
    expect input("a", 7, 0) < 500
  })
}

test "a reply doesn't wait for a slow disk to save the writes that were sent after it" {
  with_server(() => {
    set_disk_fault(:slow(2s))
    poll = hex("0001 0000 0006 ff 04 0003 0001")
    first_write = hex("0002 0000 0006 01 06 0000 0001")
    second_write = hex("0003 0000 0006 02 06 0000 0001")
    expect write_bytes("monitor", poll + first_write + second_write, 1s).bytes()
      == hex("0001 0000 0005 ff 04 02 0000")
    expect send("monitor", []) == first_write
    expect send("monitor", []) == second_write
  })
}

test "a server that restarts on a full disk still shows its lockout" {
  with_server(() => {
    expect set("before", controller, spill_register, 100)
    set_disk_fault(:full)
    wait(5s)
    send_sigterm()
    start([])
    expect call("after", controller, 0x04, supply_register, 1) == [0x04, 2, 0, locked_out]
  })
}

test "however it stopped, a server on a full disk shows its plant, and later carries on" {
  with_server(() => {
    expect set("before", controller, spill_register, 100)
    set_disk_fault(:full)
    wait(each(0s, 5s))
    match each(0..3) {
      0 => send_sigterm()
      1 => kill()
      else => power_loss()
    }

    start([])
    expect input("after", controller, supply_register) == locked_out
    expect call("after", 7, 0x06, 0, 1) == [0x86, 0x04]
    paused_at = input("after", controller, 7)

    set_disk_fault(:ok)
    wait(1m)
    expect set("after", 7, 0, 1)
    expect input("after", controller, 7) > paused_at
  })
}

test "a server won't start on a disk that can't sync, and loses nothing by trying" {
  with_server(() => {
    expect set("before", controller, spill_register, 100)
    send_sigterm()
    set_disk_fault(:error)
    since = checkpoint()
    start([])
    expect since.exit_codes() == [1]

    set_disk_fault(:ok)
    start([])
    expect input("after", controller, supply_register) == locked_out
  })
}

test "a restart doesn't end a lockout" {
  with_server(speed: 3_600, () => {
    expect set("before", controller, spill_register, 100)
    wait(3s)
    if each(true, false) { power_loss() } else { send_sigterm() }
    start([])
    wait(3s)
    expect input("after", controller, supply_register) == locked_out
    expect set("after", controller, reset_register, 1)
    expect input("after", controller, supply_register) == 0
  })
}

test "a reset in a refused write doesn't count, and a confirmed one survives a power failure" {
  with_server(speed: 3_600, () => {
    expect set("a", controller, spill_register, 100)
    wait(3s)
    expect send("a", hex("0001 0000 000b ff 10 0000 0002 04 0001 0065"))
      == hex("0001 0000 0003 ff 90 03")
    wait(1s)
    expect input("a", controller, supply_register) == locked_out

    expect set("a", controller, reset_register, 1)
    power_loss()
    start([])
    expect input("b", controller, supply_register) == 0
  })
}

test "whatever fails, a lockout that a client has seen is kept" {
  with_server(() => {
    was_seen = simulate(() => {
      was_confirmed = set("drill", controller, spill_register, 100)
      reply = call("monitor", controller, 0x04, supply_register, 1)
      wait(1s)
      was_confirmed or reply == [0x04, 2, 0, locked_out]
    })

    power_loss()
    start([])
    if was_seen {
      expect input("after", controller, supply_register) == locked_out
    }
  })
}

// ## Clients that act at once

test "a reset that races a spill never leaves the supply open" {
  with_server(() => {
    (was_spilled, _) = simulate(
      only: [],
      () => tasks.all(
        () => set("drill", controller, spill_register, 100),
        () => set("operator", controller, reset_register, 1),
      ),
    )

    expect was_spilled
    expect input("monitor", controller, supply_register) == locked_out
  })
}

// This is short, so that it tries many more orders than the next test can.
test "fills that several clients request at once are all saved" {
  with_server(() => {
    wait(1.1s)  // The vessels start full, with nothing to request.
    confirmed =
      simulate(only: [], () => tasks.map_index(3, i => set("client-{i}", u8(i + 1), 2, 1)))
    expect confirmed == [true, true, true]

    power_loss()
    start([])
    for unit in [u8(1), 2, 3] { expect holding("monitor", unit, 2) == 1 }
  })
}

test "fills that several clients request at once all happen, for one chill of their branch" {
  with_server(speed: 600, () => {
    wait(1.1s)  // The vessels start full, with nothing to request.
    confirmed =
      simulate(only: [], () => tasks.map_index(3, i => set("client-{i}", u8(i + 1), 2, 1)))
    expect confirmed == [true, true, true]
    for unit in [u8(1), 2, 3] { expect holding("monitor", unit, 2) == 1 }

    wait(3s)
    for unit in [u8(1), 2, 3] { expect holding("monitor", unit, 2) == 0 }
    expect input("monitor", controller, 11) == 16
  })
}

// ## Layout files

fn one_vessel_at(address: Int) -> Text {
  vessel = `{"capacity_litres":35,"minimum_litres":9,"boil_off_ml_per_day":300,"address":`
  `{"branches":[{"chill_litres":3,"vessels":[` + vessel + "{address}" + `}]}]}`
}

test "a layout file chooses the vessels, and a different one can't replace a saved plant" {
  scenarios.run(
    main,
    autostart: false,
    files: [("five.json", one_vessel_at(5)), ("six.json", one_vessel_at(6))],
    () => {
      start(["--listen", "127.0.0.1:8090", "--layout", "five.json"])
      expect input("first", controller, 0) == 1
      expect input("first", 5, 1) == 350
      expect set("first", controller, spill_register, 100)
      send_sigterm()

      since = checkpoint()
      start(["--listen", "127.0.0.1:8090", "--layout", "six.json"])
      expect since.exit_codes() == [2]

      start(["--listen", "127.0.0.1:8090"])
      expect input("third", 5, 1) == 350
      expect input("third", controller, supply_register) == locked_out
    },
  )
}

// ## Alarms

test "a server that's killed along the way logs just what it would have anyway" {
  with_layout(hall_with([1]), () => {
    wait(1.2s)
    expect set("drill", controller, 1, 0)
    expect set("drill", controller, spill_register, 1_900)
    expect set("drill", 1, 1, 5_000)
    for _ in 0..8 {
      kill()
      start([])
      wait(1.2s)
    }

    expect input("monitor", controller, 7) == 32_400
    expect inputs("monitor", 1, 11, 2) == [51, 51]
    expect inputs("monitor", controller, 12, 6) == [2, 2, 5, 5, 0, 5]
    expect inputs("monitor", controller, 500, 3) == [1, 255, 0]
    expect inputs("monitor", controller, 1_000, 8) == [0, 1, 0, 3_600, 255, 1, 1, 1_960]
    expect inputs("monitor", controller, 1_008, 8) == [0, 2, 0, 3_601, 1, 5, 1, 498]
    expect inputs("monitor", controller, 1_016, 8) == [0, 3, 0, 3_900, 1, 4, 1, 493]
    expect inputs("monitor", controller, 1_024, 8) == [0, 4, 0, 23_689, 1, 0, 1, 149]
    expect inputs("monitor", controller, 1_032, 8) == [0, 5, 0, 32_329, 1, 1, 1, 0]
  })
}

test "a power failure loses no limit, and none of the time counted towards raising or clearing" {
  with_server(speed: 100, () => {
    wait(1.2s)
    expect set("a", controller, 4, 2) and set("a", controller, 5, 3)
    expect set("a", 8, 0, 1) and set("a", 8, 2, 1)
    wait(1s)
    power_loss()
    start([])
    wait(1.2s)
    expect set("b", 8, 0, 0) and set("b", 8, 2, 0)
    wait(1s)
    power_loss()
    start([])
    wait(3s)
    expect inputs("c", controller, 14, 4) == [0, 2, 0, 4]
    times = List.filled_by(4, slot => input("c", controller, u16(1_003 + 8 * slot)))
    expect times == [220, 280, 600, 600]
  })
}

test "a refused write acknowledges nothing, sets no limit and logs nothing" {
  with_server(() => {
    expect set("a", controller, spill_register, 100)
    expect send("a", hex("0001 0000 000d ff 10 0003 0003 06 0003 0014 0000"))
      == hex("0001 0000 0003 ff 90 03")
    wait(2s)
    set_disk_fault(:full)
    expect call("a", controller, 0x06, acknowledge_register, 3) == [0x86, 0x04]
    expect call("b", controller, 0x03, 3, 4) == hex("03 08 0000 000a 00b4 0018")
    expect inputs("b", controller, 12, 6) == [3, 3, 2, 2, 0, 2]
  })
}

test "an alarm that several clients acknowledge at once is logged once, and each can read that" {
  with_server(() => {
    expect set("drill", controller, spill_register, 100)
    seen = simulate(only: [], () => tasks.map_index(3, i => {
      was_confirmed = set("client-{i}", controller, acknowledge_register, 1)
      (was_confirmed, inputs("client-{i}", controller, 1_020, 3))
    }))

    for (was_confirmed, event) in seen { expect was_confirmed and event == [255, 0, 3] }
    expect inputs("monitor", controller, 12, 6) == [3, 2, 2, 1, 0, 3]
  })
}

test "whatever fails, an acknowledgement is saved along with its event, or neither is" {
  with_server(() => {
    expect set("drill", controller, spill_register, 100)
    was_confirmed = simulate(() => set("operator", controller, acknowledge_register, 1))
    power_loss()
    start([])
    summary = inputs("after", controller, 12, 6)
    expect summary == [3, 2, 2, 1, 0, 3] or (not was_confirmed and summary == [3, 3, 2, 2, 0, 2])
  })
}

// ## Counts that carry on across a restart

test "a restart neither loses the count towards a gross loss nor adds to it" {
  with_server(speed: 3_600, () => {
    wait(1.2s)
    expect set("drill", 3, 1, 2_000)
    kill()
    start(["--listen", "127.0.0.1:8090", "--speed", "150"])
    wait(1.2s)
    expect input("before", controller, 7) == 3_750

    if each(true, false) { kill() } else { power_loss() }
    wait(10m)
    start(["--listen", "127.0.0.1:8090", "--speed", "150"])
    expect input("after", controller, 7) == 3_750 and input("after", 3, 7) == 0
    wait(1.2s)
    expect inputs("after", 3, 6, 2) + inputs("after", 3, 11, 2) == [100, 1, 16, 16]
    expect input("after", controller, 1) == 1 and inputs("after", controller, 200, 3) == [3, 0, 0]
    expect inputs("after", controller, 16, 2) == [0, 1]
    expect inputs("after", controller, 1_000, 8) == [0, 1, 0, 3_900, 3, 4, 1, 2_986]
  })
}

test "a restart neither loses the count towards opening nor adds to it" {
  with_layout(in_room(20_000), () => {
    wait(1.2s)
    expect set("drill", controller, 1, 0) and set("drill", controller, spill_register, 1_400)
    wait(1s)
    expect set("drill", controller, 1, 1)
    wait(2s)
    expect input("drill", controller, 7) == 14_400

    if each(true, false) { kill() } else { power_loss() }
    wait(10m)
    (speed, supply) = each((1_050, 1), (1_051, 0))
    start(["--listen", "127.0.0.1:8090", "--speed", "{speed}"])
    wait(1.2s)
    expect inputs("after", controller, 3, 5) == [supply, 0, 0, 0, 14_400 + speed]
  })
}

// ## Older builds' data

fn with_old_data(saved: [(Str, [u8])], speed: Int, scenario: fn()) {
  paths = saved.map(((name, _)) => "data/{name}")
  files = List.filled_by(paths.size, i => (paths[i][..], saved[i].1))
  scenarios.run(main, autostart: false, files: files, () => {
    settings: List<Text> = ["--listen", "127.0.0.1:8090", "--speed", "{speed}"]

    // The store has to record the new types, so this first start needs room on the disk.
    if each(false, true) {
      set_disk_fault(:full)
      since = checkpoint()
      start(settings)
      expect since.exit_codes() == [1]
      set_disk_fault(:ok)
    }

    start(settings)
    scenario()
  })
}

// A build with no alarms saved this, an hour after a spill and the opening of vessel 8's lid.
const before_alarms = embed "../test/older_builds/before_alarms/"

test "a plant that was saved before there were alarms has none, and is judged from then on" {
  with_old_data(before_alarms, speed: 700, () => {
    expect inputs("a", controller, 3, 5) == [locked_out, 0, 0, 0, 3_600]
    expect inputs("a", controller, 12, 6) == [0, 0, 0, 0, 0, 0]
    expect inputs("a", 8, 11, 2) == [0, 0]
    expect call("a", controller, 0x03, 4, 3) == hex("03 06 000a 00b4 0018")

    wait(1.2s)
    expect inputs("a", controller, 12, 6) == [3, 3, 3, 3, 0, 3]
    expect inputs("a", controller, 1_003, 4) == [3_601, 255, 0, 1]
    expect inputs("a", controller, 1_019, 4) == [4_201, 8, 2, 1]
  })
}

// A build that didn't count gross losses saved this at 11000. Vessel 4 had had three bad hours, and
// vessel 3's heat leak had been 2000 for 200 seconds.
const before_gross_loss = embed "../test/older_builds/before_gross_loss/"

test "a plant that was saved with no count keeps its suspects, and is counted from then on" {
  with_old_data(before_gross_loss, speed: 700, () => {
    expect input("a", controller, 7) == 11_000
    expect inputs("a", controller, 200, 3) == [4, 0, 0]

    wait(1.2s)
    expect inputs("a", controller, 200, 3) == [3, 4, 0]
    expect inputs("a", controller, 16, 2) == [0, 2]
    expect inputs("a", controller, 1_000, 8) == [0, 1, 0, 10_800, 4, 4, 1, 1_181]
    expect inputs("a", controller, 1_008, 8) == [0, 2, 0, 11_300, 3, 4, 1, 2_971]
  })
}

// A build whose lockout alarm lingered saved this at 600. Both alarms had been acknowledged and the
// supply reset at 500, and since then it had been cautious, with oxygen just over 20.0%.
const before_prompt_clearing = embed "../test/older_builds/before_prompt_clearing/"

test "a lockout alarm that an older build left active clears at the first judging" {
  with_old_data(before_prompt_clearing, speed: 1, () => {
    expect inputs("a", controller, 12, 6) == [3, 0, 2, 0, 0, 4]
    wait(1.2s)
    expect inputs("a", controller, 12, 6) == [2, 0, 1, 0, 0, 5]
    expect inputs("a", controller, 1_035, 4) == [601, 255, 0, 2]
  })
}

test "a lockout that comes before that judging is still raised anew" {
  with_old_data(before_prompt_clearing, speed: 1, () => {
    expect set("a", controller, spill_register, 50)
    expect inputs("a", controller, 12, 6) == [3, 1, 2, 1, 0, 6]
    expect inputs("a", controller, 1_035, 4) == [600, 255, 0, 2]
    expect inputs("a", controller, 1_043, 4) == [600, 255, 0, 1]
  })
}

test "a cautious supply that an older build saved counts its hour from 0" {
  (speed, supply) = each((3_599, 1), (3_600, 0))
  with_old_data(before_prompt_clearing, speed, () => {
    wait(1.2s)
    expect inputs("a", controller, 3, 5) == [supply, 0, 0, 0, 600 + speed]
  })
}
