// What each collection predicted and found.

import ./layout { Words }
import ./resident

pub data Report {
  number: Int,  // A heap's first collection is number 1.
  occupied: Words,  // The size of the objects beforehand, live or dead.
  predicted: Words,  // The size of the survivors that were expected.
  reserve: Words,  // The room set aside for them. Copies also use any that the program left unused.
  survived: Words,
  copied: Words,  // The other survivors were slid in place.
  next_reserve: Words,
  cleared: Size = 0,  // The number of weak handles whose objects didn't survive.
}

// Whether any survivors were slid, because the reserve ran out or allocate_from had too many links.
pub fn Report.fell_back(self) -> Bool { @copied < @survived }

pub Report is Shown {
  fn text(self) -> Text {
    how = if @fell_back() { "fell back after copying {@copied}" } else { "all copied" }
    planned = "predicted {@predicted}, reserved {@reserve}"
    noun = if @cleared == 1 { "handle" } else { "handles" }
    cleared = if @cleared == 0 { "" } else { ", cleared {@cleared} {noun}" }
    "#{@number}: {planned}, {@survived} of {@occupied} survived, {how}{cleared}"
  }
}

// The latest reports, in a ring, so that a program which never reads them doesn't leak.
pub type History { ring: List<Report?> }

pub spec fn History.size(self) -> Int { @ring.size }

pub spec fn History.entry(self, number: Int) -> Report? {
  if @ring.size == 0 { return none }
  if @ring[number.floor_mod(@ring.size)] is some(report) and report.number == number {
    report
  } else {
    none
  }
}

pub fn History.new(size: Size) -> History {
  claim result.size() == size

  History { ring: resident.filled(size, none) }
}

pub fn History.add(edit self, report: Report) {
  claim @size() == (old self).size()
  claim @size() == 0 or @entry(report.number) == report

  // Only the oldest report makes way for it.
  claim every number in report.number - @size() + 1..report.number {
    @entry(number) == (old self).entry(number)
  }

  if not @ring.is_empty() { @ring[report.number.floor_mod(@ring.size)] = report }
}

pub fn History.get(self, number: Int) -> Report? {
  claim result == @entry(number)

  if @ring.is_empty() { return none }
  report = try @ring[number.floor_mod(@ring.size)]
  if report.number == number { report } else { none }
}
