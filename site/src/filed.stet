// A record in the book, of whichever kind.
import json { Json }
import time { Date }
import ./doubt { Doubt }
import ./questions { Kind }
import ./stock { PenNumber }
import ./transfer { Change, Transfer }
import ./treatment { Treatment }

// A harvest is a transfer to no pen.
pub type Filed = transfer(Transfer) | treatment(Treatment)
pub Filed is Json

pub fn Filed.kind(self) -> Kind {
  match self {
    :transfer(it) => if it.is_harvest() { :harvest } else { :transfer }
    :treatment(_) => :treatment
  }
}

pub fn Filed.date(self) -> Date {
  match self {
    :transfer(it) => it.date
    :treatment(it) => it.first_day
  }
}

pub fn Filed.signed_by(self) -> Str {
  match self {
    :transfer(it) => it.signed_by
    :treatment(it) => it.signed_by
  }
}

// Each of its pens before and after.
pub fn Filed.changes(self) -> List<Change> {
  match self {
    :transfer(it) => it.changes()
    :treatment(it) => it.changes
  }
}

pub fn Filed.doubts(self) -> [Doubt] {
  match self {
    :transfer(it) => it.doubts
    :treatment(it) => it.doubts
  }
}

pub fn Filed.took_from(self, pen: PenNumber, day: Date) -> Bool {
  self is :transfer(it) and it.source == pen and it.date == day
}
