// A part of a song that's promised to someone before anyone rates, as it's saved. A form shows the
// message that follows each `where`.
import ../share/holder_ids
import ../share/rounding { Pool, whole_song }
import ./credits { Credit }
import ./state { UserName }

// Its `units` are hundredths of a percent.
pub type Percentage = Decimal(2)
  where 0.01 <= it <= 99.99, "Enter a percentage from 0.01 to 99.99, with two decimals at most."

pub type Reason = Text
  where not it.is_blank() and it.char_count() <= 200, "Enter a reason of up to 200 characters."

// Someone who is paid without being one of the song's writers. They have no account.
pub data Outsider { name: UserName, credit: Credit = Credit {} }

// A writer is given by their account's id.
pub type Holder = writer(Text) | outsider(Outsider)

pub data FixedShare { holder: Holder, percentage: Percentage, reason: Reason }

pub const max_fixed_shares = 10

// In the order that they were entered.
pub type FixedShares = List<FixedShare>
  where it.size <= max_fixed_shares and total_of(it) < whole_song

pub fn total_of(fixed_shares: [FixedShare]) -> Int {
  fixed_shares.sum(share => share.percentage.units)
}

// What's left for the ratings to divide.
pub fn pool_after(fixed_shares: FixedShares) -> Pool { whole_song - total_of(fixed_shares) }

pub fn FixedShare.is_held_by(self, writer: Str) -> Bool { @holder is :writer(id) and id == writer }

// The hundredths that a writer gets on top of what the ratings give them.
pub fn held_by(fixed_shares: [FixedShare], writer: Str) -> Int {
  claim every share in fixed_shares {
    if share.is_held_by(writer) { result >= share.percentage.units }
  }

  fixed_shares.sum(share => if share.is_held_by(writer) { share.percentage.units } else { 0 })
}

pub fn held_by_outsiders(fixed_shares: [FixedShare]) -> Int {
  fixed_shares.sum(share => if share.holder is :outsider(_) { share.percentage.units } else { 0 })
}

// Whether each holder is one of these writers or an outsider, and has only one.
pub fn fit(fixed_shares: [FixedShare], writers: [Text]) -> Bool {
  fixed_shares.all(share => {
    (share.holder is not :writer(_) or writers.any(writer => share.is_held_by(writer)))
      and fixed_shares.count(other => other.holder.id() == share.holder.id()) == 1
  })
}

pub fn find(fixed_shares: [FixedShare], holder: Holder) -> read FixedShare? {
  fixed_shares.first_where(share => share.holder.id() == holder.id())
}

// Whether both give the same holders the same percentages, which is what writers rate by.
pub fn same_percentages(a: [FixedShare], b: [FixedShare]) -> Bool {
  claim result
    == ((every share in a { share.is_kept_by(b) }) and (every share in b { share.is_kept_by(a) }))

  a.all(share => share.is_kept_by(b)) and b.all(share => share.is_kept_by(a))
}

fn FixedShare.is_kept_by(self, fixed_shares: [FixedShare]) -> Bool {
  claim result == (any other in fixed_shares {
    other.percentage == @percentage and match (@holder, other.holder) {
      (:writer(id), :writer(other_id)) => id == other_id
      (:outsider(one), :outsider(another)) => one.name == another.name
      else => false
    }
  })

  fixed_shares.any(other => other.holder.id() == @holder.id() and other.percentage == @percentage)
}

// Tells one holder from another, so it leaves out an outsider's details for payment.
pub fn Holder.id(self) -> Text {
  match self {
    :writer(id) => holder_ids.of_writer(id)
    :outsider(outsider) => holder_ids.of_outsider(outsider.name)
  }
}

// Each fixed share is paid once, to a writer or to an outsider.
pub proof fn all_are_paid(fixed_shares: [FixedShare], writers: [Text]) {
  require writers.all_distinct(writer => writer)
  require every share in fixed_shares {
    if share.holder is :writer(id) { writers.has(id) }
  }

  claim writers.sum(writer => held_by(fixed_shares, writer)) + held_by_outsiders(fixed_shares)
    == total_of(fixed_shares)

  if fixed_shares.last() is some(last) {
    rest = fixed_shares[..fixed_shares.size - 1]
    all_are_paid(rest, writers)
    if last.holder is :writer(id) and writers.find(id) is some(place) {
      sum_differs_at(
        writers,
        place,
        writer => held_by(fixed_shares, writer),
        writer => held_by(rest, writer),
      )
    } else {
      sum_same(writers, writer => held_by(fixed_shares, writer), writer => held_by(rest, writer))
    }
  }
}
