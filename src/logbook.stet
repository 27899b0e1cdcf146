// One stake's rows of the field book, and the rules that relate them to each other.

import time
import ./method { Days }
import ./readings { Reading }
import ./stakes { is_in_order, is_joined }

// A reading, and how its row was written.
pub data Entry {
  reading: Reading,
  line: Size,
  is_mark_empty: Bool,       // `redrilled` says neither yes nor no
  is_density_assumed: Bool,  // its snow was given the default density, for want of its own
}

// A reading's place in time. A day has two, and the one before a redrill is first.
data Slot { date: time.Date, is_after_redrill: Bool }

Slot is Ordered

pub type Logbook { entries: Map<Slot, Entry>, rejected_redrills: List<time.Date> }
  claim every slot, entry in @entries { entry.slot() == slot }

pub data AlreadyRead { line: Size }

fn Slot.before_redrill(date: time.Date) -> Slot { Slot { date, is_after_redrill: false } }

fn Slot.after_redrill(date: time.Date) -> Slot { Slot { date, is_after_redrill: true } }

fn Entry.slot(self) -> Slot {
  Slot { date: @reading.date, is_after_redrill: @reading.is_redrilled }
}

pub fn Logbook.new() -> Logbook { Logbook { entries: Map(), rejected_redrills: [] } }

// The entries can come in any order.
pub fn Logbook.add(edit self, entry: Entry) {
  if @entries.get(entry.slot()) is some(earlier) { fail AlreadyRead { line: earlier.line } }
  @entries[entry.slot()] = entry
}

pub fn Logbook.add_rejected_redrill(edit self, date: time.Date) { @rejected_redrills.push(date) }

// If a day's only marked rows are rejected, its reading may be the one that was taken in their
// place. So it's in doubt unless it says whether it came before the reset or after.
pub fn Logbook.first_in_doubt(self) -> Entry? {
  in_doubt = @rejected_redrills.filter_map(date => {
    entry = try @entries.get(Slot.before_redrill(date))
    if entry.is_mark_empty and not @entries.has(Slot.after_redrill(date)) { entry } else { none }
  })

  in_doubt.min_by(entry => entry.line)
}

// The readings are sorted just once, as they were written. One that then inherits a mark stays
// ahead of its own day's redrill, because nothing reorders them afterward.
pub fn Logbook.readings(self, redrill_gap: Days) -> List<Reading> {
  claim is_in_order(result)
  claim before pass_on_marks(written, redrills) {
    is_permutation(written, @entries.values()) and redrills == @rejected_redrills
  }

  claim before share_densities(entries, days) {
    pass_on_marks returned entries and days == redrill_gap
  }

  share_densities(pass_on_marks(@sorted_entries(), @rejected_redrills), redrill_gap)
}

fn Logbook.sorted_entries(self) -> List<Entry> {
  claim is_permutation(result, @entries.values())
  claim have_rising_slots(result)

  var entries = @entries.values()
  entries.sort_by(entry => entry.slot())
  entries
}

// A stake was still reset, even if the reading after that is rejected. So the mark passes to its
// next reading, or the reset would look like snowfall or melt.
fn pass_on_marks(written: [Entry], redrills: [time.Date]) -> List<Entry> {
  proved require have_rising_slots(written)

  // An ordinary reading is marked just when it's the first since a rejected redrill.
  claim are_marked_for(result, written, redrills)
  claim if redrills.is_empty() { result == written }

  // No step that's measured has a rejected redrill within it.
  claim every date in redrills {
    every at in 1..result.size {
      if result[at - 1].reading.date < date < result[at].reading.date {
        result[at].reading.is_redrilled
      }
    }
  }

  var marked = copy written
  for date in redrills {
    next = written.partition_point(entry => entry.slot() < Slot.after_redrill(date))
    if next < written.size and not written[next].reading.is_redrilled {
      marked[next].reading.is_redrilled = true
      marked[next].reading.is_mark_inherited = true
    }
  }

  marked
}

// The rows of a redrill are one visit, so a density that's measured on one stands for the other
// too. Otherwise the same snow would be weighed at one density as it fell and at another as it
// melted.
fn share_densities(take log: List<Entry>, redrill_gap: Days) -> List<Reading> {
  // No reading changes, except to take a density from one that it's joined to.
  spec written = old log
  claim result.size == written.size
  claim every at, reading in result {
    is_as_written(reading, written[at])
      and (reading == written[at].reading or has_joined_density(reading, written, at, redrill_gap))
  }

  for at in 1..log.size {
    // A borrowed density can be traced to a measured one, so it's safe to pass it on again.
    invariant are_accounted_for(log, written, redrill_gap)

    if is_joined(log[at - 1].reading, log[at].reading, redrill_gap) {
      log[at].borrow_density(log[at - 1])
    }
  }

  for at in reverse 1..log.size {
    invariant are_accounted_for(log, written, redrill_gap)

    if is_joined(log[at - 1].reading, log[at].reading, redrill_gap) {
      log[at - 1].borrow_density(log[at])
    }
  }

  log.map(entry => entry.reading)
}

fn Entry.borrow_density(edit self, other: Entry) {
  if @is_density_assumed
      and not other.is_density_assumed
      and other.reading.snow is some(measured)
      and edit @reading.snow is some(snow) {
    snow.density = measured.density
    @is_density_assumed = false
  }
}

spec fn have_rising_slots(log: [Entry]) -> Bool {
  every later in 0..log.size {
    every earlier in 0..later { comes_before(log[earlier].reading, log[later].reading) }
  }
}

spec fn comes_before(a: Reading, b: Reading) -> Bool {
  a.date < b.date or a.date == b.date and not a.is_redrilled and b.is_redrilled
}

// Whether the entries are as written, apart from the marks that rejected redrills pass on.
spec fn are_marked_for(log: [Entry], written: [Entry], redrills: [time.Date]) -> Bool {
  log.size == written.size and every at, entry in written {
    if not entry.reading.is_redrilled and redrills.any(date => is_first_since(written, at, date)) {
      marked = Reading { ..entry.reading, is_redrilled: true, is_mark_inherited: true }
      log[at] == Entry { ..entry, reading: marked }
    } else {
      log[at] == entry
    }
  }
}

// Whether an entry is the first to follow a redrill on this date.
spec fn is_first_since(log: [Entry], at: Int, date: time.Date) -> Bool {
  follows(log[at].reading, date)
    and every earlier in 0..at { not follows(log[earlier].reading, date) }
}

spec fn follows(reading: Reading, redrill: time.Date) -> Bool {
  if reading.is_redrilled { redrill <= reading.date } else { redrill < reading.date }
}

spec fn are_accounted_for(log: [Entry], written: [Entry], redrill_gap: Days) -> Bool {
  log.size == written.size and every at, entry in log {
    is_as_written(entry.reading, written[at])
      and if entry.is_density_assumed {
        entry == written[at]
      } else {
        has_joined_density(entry.reading, written, at, redrill_gap)
      }
  }
}

// Whether a reading is the entry's, apart from a density that was only assumed.
spec fn is_as_written(reading: Reading, entry: Entry) -> Bool {
  reading.date == entry.reading.date
    and reading.is_redrilled == entry.reading.is_redrilled
    and reading.is_mark_inherited == entry.reading.is_mark_inherited
    and reading.exposed == entry.reading.exposed
    and reading.firn == entry.reading.firn
    and reading.ends_summer == entry.reading.ends_summer
    and reading.snow?.depth == entry.reading.snow?.depth
    and (entry.is_density_assumed or reading.snow == entry.reading.snow)
}

// Whether a reading's density was measured at `at`, or with only joined redrills in between.
spec fn has_joined_density(reading: Reading, written: [Entry], at: Int, redrill_gap: Days) -> Bool {
  any source in 0..written.size {
    not written[source].is_density_assumed
      and written[source].reading.snow?.density == reading.snow?.density
      and every step in 1..written.size {
        if source < step <= at or at < step <= source {
          is_joined(written[step - 1].reading, written[step].reading, redrill_gap)
        }
      }
  }
}
