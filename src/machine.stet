// A simulated computer that runs one server. It has a faulty clock, and can crash or be cut off.
import random
import ./scenario { Drift, Fault }
import ./server { Disk, Server, Setup }

const forever = Duration.from_ms(Int.max_value())

// It was `error` ahead of true time at `since`, and has been drifting from then on.
type FaultyClock { error: Duration = 0s, since: Duration = 0s, drift: Drift = 0 }

fn FaultyClock.error_at(self, now: Duration) -> Duration {
  @error + (now - @since) / 1000 * @drift / 1000
}

fn FaultyClock.reading(self, now: Duration) -> Moment { Moment.epoch() + now + @error_at(now) }

type Power = on(Server) | off(Disk, until: Duration)

pub type Machine {
  setup: Setup,
  clock: FaultyClock = FaultyClock {},
  rng: random.Rng,  // This gives each boot its own election timeouts.
  power: Power,
  isolated_until: Duration? = none,
}

pub fn Machine.new(setup: Setup, seed: u64) -> Machine {
  booted = Server.boot(setup, Disk.new(), FaultyClock {}.reading(0s), seed)
  Machine { setup, rng: random.new(seed), power: :on(booted) }
}

// Returns none while the machine is down.
pub fn Machine.server(self) -> edit Server? {
  match edit @power {
    :on(running) => running
    :off(_, _) => none
  }
}

pub fn Machine.is_reachable(self) -> Bool { @power is :on(_) and @isolated_until is none }
pub fn Machine.clock_error(self, now: Duration) -> Duration { @clock.error_at(now) }

// Overlapping crashes last until the last of them ends, and so do isolations.
pub fn Machine.suffer(edit self, now: Duration, fault: Fault) {
  match fault {
    :crash(length) => {
      ends = now + (length else forever)
      @power = match replace(edit @power, :off(Disk.new(), ends)) {
        :on(running) => :off(running.crash(), ends)
        :off(disk, until) => :off(disk, max(until, ends))
      }
    }
    :isolate(length) => @isolated_until = max(@isolated_until else now, now + (length else forever))
    :skew(offset) => @clock.error += offset
    :drift(drift) => @clock = FaultyClock { error: @clock.error_at(now), since: now, drift }
  }
}

// Returns true if a crash has just ended.
pub fn Machine.restart_if_due(edit self, now: Duration) -> Bool {
  :off(disk, until) = edit @power else return false
  if now < until { return false }
  kept = replace(edit disk, Disk.new())
  reading = @clock.reading(now)
  @power = :on(Server.boot(@setup, kept, reading, @rng.next()))
  true
}

// Returns true if an isolation has just ended.
pub fn Machine.reconnect_if_due(edit self, now: Duration) -> Bool {
  is_due = @isolated_until is some(until) and now >= until
  if is_due { @isolated_until = none }
  is_due
}

pub fn Machine.wake(edit self, now: Duration) {
  reading = @clock.reading(now)
  if edit @power is :on(running) { running.wake(reading) }
}
