// Which of a run's snapshots a collector has closed. There's no snapshot 0, so that's closed too.
import ./wire { SnapshotNumber }

// Snapshots mostly close in order, so only those that closed ahead of an older one are listed.
pub type Closed { through: Size = 0, ahead: Set<Size> = Set() }
  // It lists no number that `through` covers, or could be moved on to cover.
  claim every number in @ahead { number > @through + 1 }

pub fn Closed.new() -> Closed { Closed {} }

pub fn Closed.has(self, number: Size) -> Bool { number <= @through or @ahead.has(number) }

// Whether a snapshot has closed while an older one is still waiting.
pub fn Closed.has_gap(self) -> Bool { not @ahead.is_empty() }

// The oldest snapshot that isn't closed, or none if every number is.
pub fn Closed.oldest_waiting(self) -> SnapshotNumber? { SnapshotNumber.of(@through + 1) }

pub fn Closed.add(edit self, number: SnapshotNumber) {
  proved require not @has(number)
  claim every other: Size { @has(other) == (other == number or (old self).has(other)) }

  @ahead.add(number)
  compact(edit @through, edit @ahead)
}

// Adds this number and all below it.
pub fn Closed.add_through(edit self, number: Size) {
  claim every other: Size { @has(other) == (other <= number or (old self).has(other)) }

  // It visits the numbers that are added or those that are listed, whichever are fewer.
  if number - @through <= @ahead.size {
    for done in @through..number {
      invariant every other: Size {
        @ahead.has(other) == (other > done and (old @ahead).has(other))
      }

      @ahead.swap_remove(done + 1)
    }
  } else {
    @ahead.retain(other => other > number)
  }

  @through = max(@through, number)
  compact(edit @through, edit @ahead)
}

fn compact(edit through: Size, edit ahead: Set<Size>) {
  proved require every number in ahead { number > through }
  claim through >= old through and every number in ahead { number > through + 1 }
  claim every number: Size {
    (number <= through or ahead.has(number)) == (number <= old through or (old ahead).has(number))
  }

  while Size.of(through + 1) is some(next) and ahead.swap_remove(next) {
    decreases ahead.size

    through = next
  }
}

// Whether no snapshot after this one has closed while an older one is still waiting.
pub spec fn Closed.has_none_ahead_after(self, number: Int) -> Bool {
  every other in @ahead { other <= number }
}
