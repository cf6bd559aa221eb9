// fill-line --listen HOST:PORT [--data DIR] [--layout FILE] [--speed N]
//
// Simulates sample vessels on one liquid nitrogen pipe, and serves them over Modbus TCP.
import cli
import net
import settings
import system
import tasks
import server/config
import server/listener
import server/rules
import server/saved_state
import ./alarms
import ./layout { Layout }
import ./pacer
import ./room
import ./state { database }
import ./talk

// Commands come only from a connection, so the pacer and start-up can't reset a lockout or
// acknowledge an alarm.
claim never uses alarms.Alarms.acknowledge except [state.State.write]
claim never uses room.Room.apply except [state.State.write]
claim never uses state.State.write except [talk.save_write]
claim never uses talk.save_write except [talk.handle_connection]

data Options is cli.Cli {
  listen: net.Address,     // where clients connect
  data: cli.File?,         // the folder that the plant is saved in (data by default)
  layout: cli.File?,       // a JSON file that describes the room, the pipe and the vessels
  speed: pacer.Speed = 1,  // simulated seconds to each real second
}

fn read_layout() -> Layout? {
  settings.load(() => {
    file = try cli.given<Options>().layout
    some(settings.read_json<Layout>(file.path()))
  })
}

fn install(given: Layout?) {
  chosen = given else layout.standard()

  // A restart saves nothing, so that it can show the plant even if the disk is full.
  if not database.state().is_installed {
    database.change(rules.no_caller(), (state, _) => state.install(chosen))
  }

  if given is not none and database.state().plant.layout != chosen {
    fail config.exit_error(
      2,
      "the saved plant has a different layout, so choose another --data folder",
    )
  }
}

fn serve(address: net.Address, speed: pacer.Speed) {
  has_listened = listener.serve(
    address.host,
    address.port,
    talk.options,
    port => Console.line("listening on {address.line_with_port(port)}"),
    connection => talk.handle_connection(edit connection),
    talk.send_goodbye,
    background: () => pacer.run(speed),
  )
  if not has_listened { tasks.quit(1) }
}

// The exit code is 2 for a bad setting, 3 if the data is in use, 4 if it's damaged, and 1 for any
// other failure.
fn main() {
  system.private_file_modes()
  options = cli.read<Options>("fill-line")
  given_layout = read_layout()
  data: Path = options.data?.path() else "data"
  with saved_state.Store = database.open_in(data, saved_state.Options {}) {
    install(given_layout)
    database.upkeep().run(() => serve(options.listen, options.speed))
  }
}
