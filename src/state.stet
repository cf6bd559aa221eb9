// What is saved on disk, which is the plant and its alarms, and the rules that every change keeps.
import server/saved_state
import server/store
import ./alarms { Alarms, Device }
import ./layout { Layout }
import ./modbus { Write }
import ./plant { Plant }
import ./registers

pub type State {
  pub readonly plant: Plant = Plant(layout.standard()),
  pub readonly alarms: Alarms = Alarms(),
  pub readonly is_installed: Bool = false,  // Until then, the plant is only a placeholder.
  resets: Int = 0,  // The rules can't see a request, so this tells them that one was a reset.
}

pub State is store.Tables

pub State is saved_state.Stored {
  fn rules(before: State, after: State, edit tx: saved_state.Tx) {
    // Only the very first change can start from the placeholder, so only it skips the other rules.
    kept_installed = tx.keeps_rule("the placeholder is never saved", after.is_installed)
    proved require kept_installed
    if not before.is_installed { return }

    was = before.plant
    now = after.plant
    is_same_plant = now.layout == was.layout and now.seconds >= was.seconds
    kept_plant = tx.keeps_rule("the layout stays, and the clock never goes back", is_same_plant)
    proved require kept_plant

    may_open = was.room.supply is not :locked_out or after.resets > before.resets
    kept_lockout =
      tx.keeps_rule("only a reset ends a lockout", may_open or now.room.supply is :locked_out)
    proved require kept_lockout

    drew_nothing = now.delivered == was.delivered and now.vented == was.vented
    kept_closed = tx.keeps_rule("nothing is drawn during a lockout", may_open or drew_nothing)
    proved require kept_closed

    // This one is only proved, and isn't checked again as the server runs.
    proved require now.blames_no_sound_vessel_since(was)
  }
}

pub const database = saved_state.Database<State>.new()

pub fn State.new() -> State { State {} }

// Builds the plant on the first start. A saved one is never replaced, as that would end a lockout.
pub fn State.install(edit self, chosen: Layout) {
  claim @is_installed and @resets == old @resets
  claim if old @is_installed { identical(@plant, old @plant) }
  claim identical(@alarms, old @alarms)

  if not @is_installed { @plant = Plant(chosen) }
  @is_installed = true
}

pub fn State.run_for(edit self, seconds: Size) {
  require @is_installed

  claim @resets == old @resets
  claim @alarms.has_acknowledged_nothing_since(old @alarms)
  claim if seconds > 0 { @alarms.misses_no_danger(@plant) }
  claim @announces_lockout_since(old self)

  // The plant does just what it would with no alarms.
  spec was = old @plant
  claim identical(@plant, left_alone(was, seconds))

  for _ in 0..seconds {
    invariant if was.room.is_locked_out() {
      @plant.room.is_locked_out()
        and @plant.delivered == was.delivered
        and @plant.vented == was.vented
    }

    @change_and_judge((edit plant, _) => plant.run_for(1))
  }
}

// If this fails, so must the change, since the registers before the bad one have been written.
pub fn State.write(edit self, unit: u8, request: Write) {
  require @is_installed

  claim @resets == old @resets or registers.is_reset(unit, request)
  claim if succeeds {
    @alarms.misses_no_danger(@plant) and @announces_lockout_since(old self)
  }

  // Acknowledgements and limits leave the plant just as it was.
  claim if request.first >= 3 { identical(@plant, old @plant) }

  // An alarm stays unacknowledged, unless this write is for that very alarm.
  claim every device: Device {
    every bit, alarm in (old @alarms).panel(device).alarms {
      if alarm.is_unacknowledged
          and not registers.acknowledges(old @plant, unit, request, device, bit) {
        @alarms.panel(device).alarms[bit].is_unacknowledged
      }
    }
  }

  @change_and_judge(
    (edit plant, edit alarms) => registers.write(edit plant, edit alarms, unit, request)
  )
  if registers.is_reset(unit, request) { @resets += 1 }
}

// Every second and every write goes through here.
fn State.change_and_judge<E>(edit self, change: fn(edit Plant, edit Alarms) fails E) {
  was_locked_out = @plant.room.is_locked_out()
  change(edit @plant, edit @alarms)
  if @plant.room.is_locked_out() and not was_locked_out { @alarms.clear_leftover_lockout(@plant) }
  @alarms.judge(@plant)
}

// ## Terms for claims

// If the supply has gone into lockout, its alarm is active and waits to be acknowledged, whatever
// the alarms were before.
spec fn State.announces_lockout_since(self, earlier: State) -> Bool {
  alarm = @alarms.panel(:controller).alarms[0]
  earlier.plant.room.is_locked_out()
    or not @plant.room.is_locked_out()
    or (alarm.is_active() and alarm.is_unacknowledged)
}

spec fn left_alone(plant: Plant, seconds: Int) -> Plant {
  if seconds <= 0 { plant } else { a_second_later(left_alone(plant, seconds - 1)) }
}

// This is only for claims, but can't be a spec function. One of those would have to prove that
// `run_for` returns, and the plant's totals could in theory overflow.
fn a_second_later(take plant: Plant) -> Plant {
  plant.run_for(1)
  plant
}
