// Books that earlier releases of the page saved, which still have to open and print as they did.
//
// A "release" is a build that she has used, and this is the sixth. A "version" is a layout of the
// saved `Book`, and only goes up when old books have to be converted. Each row says what's missing
// from the books of that release and the ones before it, and where that's made up for.
//
//   Release  Version  What its books lack                       See
//   1        1        which fish some replies were about        `Question.retired`
//   2        1        write-offs, extra fish, exposures, marks  `Transfer`'s defaults
//                     any count of withdrawals                  `Book.read`
//   3        1        harvests and treatments                   `BookV2.upgrade`
//   4        2        the day that a treatment was filed        `Treatment.filed_on`
//   5        2        all that the moved fish reached           old_replies.stet
//                     the first day of a correction             `BookV2.first_day_in_correction`
//   6        3        nothing
//
// Release 5 alone asked for no ticks once a treatment had run out, for which see
// `Treatment.doubts_acknowledged_by`. old_books.tests opens a book from each release.
import json { Json }
import time { Date }
import ./book { Filing, undoes }
import ./farm { Farm, agree_elsewhere, is_before }
import ./filed { Filed }
import ./questions { Replies }
import ./transfer { Transfer }

// The book as releases 4 and 5 saved it.
pub type BookV2 {
  pub readonly farm: Farm,
  pub readonly records: List<Filed> = [],
  pub readonly draft: Replies = Replies(),
  pub readonly latest: Filing? = none,
  pub readonly withdrawn: List<Int> = [],
}
  claim if @latest is some(filing) {
    @records.last() is some(record) and undoes(filing.farm_before, @farm, record)
  }

pub BookV2 is Json {
  version = 2
  fn upgrade(take old: BookV1) -> BookV2 {
    BookV2 {
      farm: old.farm,
      records: old.records.map(it => Filed.transfer(it)),
      draft: old.draft,
      latest: old.latest,
      withdrawn: old.withdrawn,
    }
  }
}

// She may have discarded the correction and begun another form, which such a book doesn't show. But
// that form's first day was within the limit when she gave it.
pub fn BookV2.first_day_in_correction(self) -> Date? {
  if @withdrawn.last() != @records.size + 1 { return none }
  if @draft.get(:first_day) is some(:date(day)) { day } else { none }
}

// The book as releases 1 to 3 saved it.
type BookV1 {
  farm: Farm,
  records: List<Transfer> = [],
  draft: Replies = Replies(),
  latest: Filing? = none,
  withdrawn: List<Int> = [],
}
  claim if @latest is some(filing) {
    @records.last() is some(record)
      and is_before(filing.farm_before, record)
      and agree_elsewhere(filing.farm_before, @farm, record)
  }

pub BookV1 is Json
