// Keeps count of the bytes on a disk during a run, so that it needn't be listed for every copy.
import ./stock
import ./store { Place }

// Other programs may add files during a long run, so a disk is measured again before a copy, as
// often as keeps that one disk's measuring to this fraction of the time.
const measuring_share = 10

type Reading { used: Int, trusted_until: MonotonicTime }

pub type Gauge { reading: Reading? }

pub fn Gauge.new() -> Gauge { Gauge { reading: none } }

// The last measurement with the run's own copies and removals since, or none if there isn't one.
pub spec fn Gauge.used(self) -> Int? { @reading?.used }

// What a disk holds, going by its measurement in this call, or else by its gauge from before.
pub spec fn is_known_to_hold(disk: Place, earlier: Gauge, used: Int) -> Bool {
  if stock.bytes_on called {
    stock.bytes_on.calls.size == 1 and stock.bytes_on(disk) returned used
  } else {
    earlier.used() == used
  }
}

// Returns the bytes on the disk, which is measured first unless the gauge is still trusted.
pub fn Gauge.read(edit self, disk: Place) -> Int {
  began = Clock.monotonic()
  if @reading is some(reading) and began < reading.trusted_until { return reading.used }

  used = stock.bytes_on(disk)
  @reading = Reading { used, trusted_until: began + (Clock.monotonic() - began) * measuring_share }
  used
}

pub fn Gauge.count_copy(edit self, bytes: Size) {
  if edit @reading is some(reading) { reading.used += bytes }
}

pub fn Gauge.count_removal(edit self, bytes: Size) {
  if edit @reading is some(reading) { reading.used -= bytes }
}

pub fn Gauge.forget(edit self) { @reading = none }
