// A simulated instrument: a voltage source that can also watch its own output. It has two
// overlapped operations, a settle and a sweep, which run while it accepts further commands.
//
// It has no clock or task of its own. Each command comes with its time, so an instrument is a plain
// value that's saved with its run.
import server/store
import ./command { Command, Number, Seconds, Volts }

pub const last_address = 30

// An instrument's place on the bus.
pub type Address = Int where 1 <= it <= last_address

const measurement_time = 100ms

// `done` is for a command that has no reply. The errors have SCPI's numbers and words.
pub type Answer = done | reply(Text) | error(Text)

// The output moves in a straight line from `Instrument.volts` to `target`.
pub data Settle { target: Volts, starts: Moment, ends: Moment }

// A sweep records the output at its start and at its end.
pub data Sweep { first: Volts, ends: Moment }
data Trace { first: Volts, last: Volts }

pub type Instrument {
  pub readonly address: Address,
  volts: Volts = 0,
  pub readonly settle: Settle? = none,
  pub readonly sweep: Sweep? = none,
  trace: Trace? = none,
}

pub Instrument is store.Row

pub fn Instrument.new(address: Address) -> Instrument { Instrument { address } }

// Whether an overlapped operation is still going on at that time.
pub spec fn Instrument.is_busy_at(self, at: Moment) -> Bool {
  (@settle is some(settle) and at < settle.ends) or (@sweep is some(sweep) and at < sweep.ends)
}

pub spec fn Instrument.is_idle(self) -> Bool { @settle is none and @sweep is none }

pub spec fn is_a_wait(command: Command) -> Bool { command is :wait_to_continue | :ask_if_complete }

// When the instrument will be through with a command, and able to take the next. An overlapped
// command takes no time, since it only starts its operation.
pub fn Instrument.done_at(self, command: Command, sent_at: Moment) -> Moment {
  claim result >= sent_at
  claim if is_a_wait(command) { not @is_busy_at(result) }

  // A wait lasts no longer than it has to.
  claim every at: Moment {
    if is_a_wait(command) and sent_at <= at < result { @is_busy_at(at) }
  }

  match command {
    :wait_to_continue | :ask_if_complete => {
      max(sent_at, max(@settle?.ends else sent_at, @sweep?.ends else sent_at))
    }
    :measure => sent_at + measurement_time
    :identify | :reset | :settle(_, _) | :sweep(_) | :fetch => sent_at
  }
}

// Carries out a command, at the time that `done_at` gave for it.
pub fn Instrument.execute(edit self, command: Command, at: Moment) -> Answer {
  proved require if is_a_wait(command) { not @is_busy_at(at) }
  claim if is_a_wait(command) { @is_idle() }
  claim if command is :ask_if_complete { result == :reply("1") }

  // An operation that's accepted is pending for the time that was asked for.
  claim if command is :settle(_, time) and result is :done {
    @settle?.ends == at + 1ms * time.units
  }

  claim if command is :sweep(time) and result is :done { @sweep?.ends == at + 1ms * time.units }

  // Only a reset ends an operation before its time.
  claim if command is not :reset and old @settle is some(settle) and at < settle.ends {
    @settle == some(settle)
  }

  claim if command is not :reset and old @sweep is some(sweep) and at < sweep.ends {
    @sweep == some(sweep)
  }

  @finish_operations(at)
  match command {
    :identify => :reply("STET,SIM-SOURCE,{@address},1.0")
    :reset => {
      self = Instrument(@address)
      :done
    }
    :wait_to_continue => :done
    :ask_if_complete => :reply("1")
    :settle(target, time) => {
      if @settle is not none { return :error(`-221,"Settings conflict"`) }
      @settle = Settle { target, starts: at, ends: at + duration(time) }
      :done
    }
    :sweep(time) => {
      if @sweep is not none { return :error(`-213,"Init ignored"`) }
      @sweep = Sweep { first: @output_at(at), ends: at + duration(time) }
      @trace = none
      :done
    }
    :measure => :reply("{@output_at(at)}")
    :fetch => {
      recorded = @trace else return :error(`-230,"Data corrupt or stale"`)
      :reply("{recorded.first},{recorded.last}")
    }
  }
}

fn Instrument.finish_operations(edit self, at: Moment) {
  if @sweep is some(sweep) and sweep.ends <= at {
    @trace = Trace { first: sweep.first, last: @output_at(sweep.ends) }
    @sweep = none
  }

  if @settle is some(settle) and settle.ends <= at {
    @volts = settle.target
    @settle = none
  }
}

fn Instrument.output_at(self, at: Moment) -> Volts {
  settle = @settle else return @volts
  if at <= settle.starts { return @volts }
  if at >= settle.ends { return settle.target }

  (passed, whole) = ((at - settle.starts).micros(), (settle.ends - settle.starts).micros())
  moved = (settle.target.units - @volts.units).mul_div(passed, whole, :half_even)
    else panic("a part of the way is less than all of it")
  Volts.of(Number.units(@volts.units + moved)) else panic("the output is between two valid values")
}

pub fn duration(time: Seconds) -> Duration { Duration.from_ms(time.units) }
