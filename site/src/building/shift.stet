// Which puzzle is being played: one of the floors by day, or one of the endless night shifts.
import ./floors { Floor, FloorNumber, day_floor, floor_count }
import ./night { night_floor }

pub type NightNumber = Int where 1 <= it <= 999_999_999

pub type Shift = day(FloorNumber) | night(NightNumber)

pub fn day_shifts() -> List<Shift> { List.filled_by(floor_count, index => :day(index + 1)) }

// Reads the values from an address such as "?floor=3" or "?night=17".
pub fn Shift.from_query(floor: Str?, night: Str?) -> Shift? {
  if NightNumber.of(night?.to_int() else 0) is some(number) { return :night(number) }
  :day(try FloorNumber.of(try floor?.to_int()))
}

// The number in a link is read back as the same floor or night.
pub proof fn links_read_back(floor: FloorNumber, night: NightNumber) {
  claim Shift.from_query("{floor}", none) == :day(floor)
  claim Shift.from_query(none, "{night}") == :night(night)
}

pub fn Shift.address(self) -> Href {
  match self {
    :day(number) => "?floor={number}"
    :night(number) => "?night={number}"
  }
}

// A saved logbook is filed under this too.
pub fn Shift.name(self) -> Text {
  match self {
    :day(number) => "Floor {number}"
    :night(number) => "Night {number}"
  }
}

pub fn Shift.number(self) -> Int {
  match self {
    :day(number) => number
    :night(number) => number
  }
}

pub fn Shift.floor(self) -> Floor {
  match self {
    :day(number) => day_floor(number)
    :night(number) => night_floor(number)
  }
}

// A shift with its own floor, which is kept because a night takes a while to generate.
pub type Posting { pub readonly shift: Shift, pub readonly floor: Floor }
  claim identical(@floor, @shift.floor())

pub fn Posting.new(shift: Shift) -> Posting { Posting { shift, floor: shift.floor() } }

// The nights begin where the floors end.
pub fn Shift.next(self) -> Shift? {
  match self {
    :day(number) => if number < floor_count { :day(number + 1) } else { :night(1) }
    :night(number) => :night(try NightNumber.of(number + 1))
  }
}

pub fn Shift.previous(self) -> Shift? {
  match self {
    :day(number) => :day(try FloorNumber.of(number - 1))
    :night(number) => if number > 1 { :night(number - 1) } else { :day(floor_count) }
  }
}

expect Shift.day(12).next() == :night(1) and Shift.night(1).previous() == :day(12)
expect Shift.day(1).previous() is none and Shift.night(999_999_999).next() is none
expect Shift.from_query("3", none) == :day(3) and Shift.from_query(none, "17") == :night(17)
expect Shift.from_query(each("0", "13", "x", ""), each("0", "-1", "99999999999999999999")) is none
