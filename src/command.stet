// The commands that an instrument understands, and how they're written.

pub type Number = Decimal(3)

pub type Volts = Number where -1_000 <= it <= 1_000

// A length of time, from a millisecond to a week.
pub type Seconds = Number where 0.001 <= it <= 604_800

pub type Command =
  | identify
  | reset
  | wait_to_continue
  | ask_if_complete
  | settle(target: Volts, time: Seconds)
  | sweep(time: Seconds)
  | measure
  | fetch

pub Command is Shown {
  fn text(self) -> Text {
    match self {
      :identify => "*IDN?"
      :reset => "*RST"
      :wait_to_continue => "*WAI"
      :ask_if_complete => "*OPC?"
      :settle(target, time) => "SETTLE {shortest(target)},{shortest(time)}"
      :sweep(time) => "SWEEP {shortest(time)}"
      :measure => "MEAS?"
      :fetch => "FETCH?"
    }
  }
}

pub Command is FromText {
  misfit = "must be *IDN?, *RST, *WAI, *OPC?, MEAS?, FETCH?, SWEEP seconds or SETTLE volts,seconds"

  fn read(text: Str) -> Command? {
    (header, rest) = text.trim().cut(' ')
    arguments = rest else return read_without_arguments(header.upper_ascii())
    match header.upper_ascii() {
      "SWEEP" => :sweep(try read_seconds(arguments))
      "SETTLE" => {
        (target, time) = arguments.cut(',')
        :settle(try read_volts(target), try read_seconds(try time))
      }
      else => none
    }
  }
}

table read_without_arguments(header: Str) -> Command? {
  "*IDN?"  => :identify
  "*RST"   => :reset
  "*WAI"   => :wait_to_continue
  "*OPC?"  => :ask_if_complete
  "MEAS?"  => :measure
  "FETCH?" => :fetch
  else     => none
}

fn read_volts(text: Str) -> Volts? { Volts.of(try Number.read(text.trim())) }
fn read_seconds(text: Str) -> Seconds? { Seconds.of(try Number.read(text.trim())) }

// Writes 2.500 as "2.5".
pub fn shortest(number: Number) -> Text { number.text().without_trailing_zeros() }
