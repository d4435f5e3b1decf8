// A hold that comes to light after a harvest. The record that shows it keeps the doubt, and the
// harvest's own is never rewritten, so a withdrawal takes back just that record's warning.
import json { Json }
import time { Date }
import ./filed { Filed }
import ./stock { Count, Hold }

pub data Harvest is Json { record: Int, date: Date, fish: Count }

// The harvest may have included fish that were under this hold.
pub data Doubt is Json { harvest: Harvest, hold: Hold }

// The doubts that a hold casts on harvests that may have had some of its fish.
pub fn cast_by(hold: Hold, harvests: [Harvest]) -> List<Doubt> {
  claim every it: Doubt {
    result.has(it)
      == (it.hold == hold and harvests.has(it.harvest) and it.harvest.date < hold.until)
  }

  claim covers(result, harvests, hold)

  harvests.filter(it => it.date < hold.until).map(harvest => Doubt { harvest, hold })
}

// The numbers of the records that have put a harvest in doubt. It's clear only if there are none.
pub fn doubted_by(records: [Filed], harvest: Int) -> List<Int> {
  claim every number: Int {
    result.has(number)
      == (1 <= number <= records.size
        and records[number - 1].doubts().any(it => it.harvest.record == harvest))
  }

  var numbers = List<Int>()
  for at, record in records {
    if record.doubts().any(it => it.harvest.record == harvest) { numbers.push(at + 1) }
  }

  numbers
}

// Each of these harvests is in doubt, unless the hold had ended by its date.
pub spec fn covers(doubts: [Doubt], harvests: [Harvest], hold: Hold) -> Bool {
  every harvest in harvests {
    harvest.date >= hold.until or doubts.any(it => it.harvest == harvest)
  }
}
