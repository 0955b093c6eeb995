// Every kind of damage to a log, for tests to generate.
import ../reading { Reading }
import ./samples { log_of }

// A record as it was written, at offset `at` of its log.
pub data Written { at: Size, bytes: List<u8>, stored: Reading }

// Returns a sound log of these readings, and adds its records to `written`.
pub fn write_log(readings: [Reading], edit written: List<Written>) -> List<u8> {
  log = log_of(readings.map(stored => stored.encode()))
  for i, stored in readings {
    (at, end) = (log.offsets[i], log.offsets[i + 1])
    written.push(Written { at, bytes: log.file[at..end], stored })
  }

  log.file
}

pub type Nudge = Int where -2 <= it <= 2
pub type Bit = u8 where it < 8

// Often at the edge of a record, or next to one.
pub type Spot = anywhere(u16) | near_record(index: u8, offset: Nudge) | at_record(u8)

pub type Harm =
  | flip(Spot, Bit)
  | cut(Spot, Spot)
  | zero(Spot, Spot)
  | insert(Spot, List<u8>)
  | repeat(Spot, Spot, to: Spot)
  | mix_in_other_log(Spot, Spot, to: Spot)

pub type Harms = List<Harm> where it.size <= 5

fn Spot.within(self, file: [u8], written: [Written]) -> Size {
  at = match self {
    :anywhere(at) => Int(at)
    :near_record(index, offset) => written[index % written.size].at + offset
    :at_record(index) => written[index % written.size].at
  }

  at % (file.size + 1)
}

pub fn span(a: Spot, b: Spot, file: [u8], written: [Written]) -> (Size, Size) {
  (first, second) = (a.within(file, written), b.within(file, written))
  (min(first, second), max(first, second))
}

pub fn Harm.done_to(self, file: [u8], other: [u8], written: [Written]) -> List<u8> {
  match self {
    :flip(spot, bit) => {
      var flipped = copy file
      at = spot.within(file, written)
      if at < file.size { flipped[at] ^= u8(1) << bit }
      flipped
    }
    :cut(a, b) => {
      (from, to) = span(a, b, file, written)
      file[..from] + file[to..]
    }
    :zero(a, b) => {
      (from, to) = span(a, b, file, written)
      file[..from] + List.filled(to - from, u8(0)) + file[to..]
    }
    :insert(spot, extra) => {
      at = spot.within(file, written)
      file[..at] + extra + file[at..]
    }
    :repeat(a, b, spot) => {
      (from, to) = span(a, b, file, written)
      Harm.insert(spot, file[from..to]).done_to(file, other, written)
    }
    :mix_in_other_log(a, b, spot) => {
      (from, to) = span(a, b, other, written)
      Harm.insert(spot, other[from..to]).done_to(file, other, written)
    }
  }
}
