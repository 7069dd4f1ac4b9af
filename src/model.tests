// A plain model of the service, written from SPEC.md and NOTES.md. It calls none of the service's
// code, and works everything out afresh each time.
import json { Json }
import ./scenes { event_json }

pub data Storm { id: Int, areas: List<Text>, first: Int, last: Int }

// The body that defines the storm.
pub fn Storm.json(self) -> Text { event_json("Storm {@id}", @areas, @first, @last) }

pub data Verdict { other: Int, is_repeat: Bool, was_original: Bool, was_out: Bool }

pub data Report {
  id: Int,
  policy: Int,
  property: Int,
  area: Text,
  day: Int,
  damage: Text,
  cents: Int,
  is_withdrawn: Bool = false,
  repeat_of: Int? = none,
  separate_from: List<Int> = [],
  verdicts: List<Verdict> = [],  // All that it's been given, oldest first.
  chosen: Int? = none,
  offered: List<Int> = [],  // The storms that it was chosen from, and that still fit.
}

// The first amount is the one that was recorded, and the rest are its corrections.
pub data Payment { id: Int, policy: Int, amounts: List<Int> }

pub fn Payment.net(self) -> Int { @amounts[@amounts.size - 1] }

pub data Model {
  deductibles: List<Int>,
  storms: List<Storm> = [],
  reports: List<Report> = [],
  payments: List<Payment> = [],
}

pub fn Model.paid(self, policy: Int) -> Int {
  @payments.filter(payment => payment.policy == policy).sum(payment => payment.net())
}

pub fn Storm.struck(self, report: Report) -> Bool {
  @areas.has(report.area) and @first <= report.day <= @last
}

pub fn Model.fitting(self, report: Report) -> List<Int> {
  @storms.filter(storm => storm.struck(report)).map(storm => storm.id)
}

pub fn Model.event_of(self, report: Report) -> Int? {
  fitting = @fitting(report)
  if fitting.size == 1 { fitting[0] } else { report.chosen }
}

pub fn Model.lookalikes(self, report: Report) -> List<Int> {
  var found = List<Int>()
  for other in @reports {
    if other.id == report.id { break }
    if other.is_withdrawn or report.separate_from.has(other.id) { continue }
    if (other.property, other.damage) != (report.property, report.damage) { continue }
    is_together = @event_of(report) is not none and @event_of(report) == @event_of(other)
    may_join = @event_of(other) is none and @fitting(other).any(id => @event_of(report) == id)
    if is_together or may_join or other.day == report.day { found.push(other.id) }
  }

  found
}

fn Model.is_out(self, original: Report, repeat: Report) -> Bool {
  if original.is_withdrawn or original.cents == 0 { return true }
  @storms.any(storm => storm.struck(repeat)) and not @storms.any(storm => storm.struck(original))
}

fn Model.out_original(self, report: Report) -> Int? {
  original = try report.repeat_of
  @reports.first_where(other => other.id == original and @is_out(other, report))?.id
}

// Returns the report with a person's verdict on it and an earlier one.
pub fn Model.judged(self, report: Report, other: Int, is_repeat: Bool) -> Report {
  var after = copy report
  (was_original, was_out) = (report.repeat_of == other, @is_out(@reports[other - 1], report))
  after.verdicts.push(Verdict { other, is_repeat, was_original, was_out })
  if is_repeat {
    after.separate_from.retain(id => id != other)
    after.repeat_of = other
  } else {
    after.separate_from.push(other)
    if was_original { after.repeat_of = none }
  }

  after
}

// It was freed while that was its original and out. Since then, nobody has judged the two while
// that was back, or called it a repeat of that again.
fn Report.took_place_of(self, other: Int) -> Bool {
  for verdict in reverse @verdicts {
    if verdict.other != other { continue }
    if verdict.is_repeat or not verdict.was_out { return false }
    if verdict.was_original { return true }
  }

  false
}

pub fn Model.flags(self, report: Report) -> List<Int> {
  var flags = @lookalikes(report)
  if @out_original(report) is some(original) { flags.push_unique(original) }
  for other in @reports {
    if report.took_place_of(other.id) and not @is_out(other, report) { flags.push_unique(other.id) }
  }

  flags.sorted()
}

pub fn Model.status(self, report: Report) -> Text {
  if report.is_withdrawn { return "withdrawn" }
  if report.repeat_of is not none and @out_original(report) is none { return "repeat" }
  if @fitting(report).is_empty() { return "unmatched" }
  if @event_of(report) is none { return "waiting" }
  if @flags(report).is_empty() { "counted" } else { "flagged" }
}

pub data Share is Json { event_id: Int, loss_cents: Int, deductible_cents: Int, payable_cents: Int }

// In each storm, the household's claims use up its deductible one by one.
pub fn Model.shares(self, policy: Int) -> List<Share> {
  var shares = List<Share>()
  for storm in @storms {
    counted = @reports.filter(report => {
      report.policy == policy and @event_of(report) == storm.id and @status(report) == "counted"
    })

    if counted.is_empty() { continue }
    var share = Share { event_id: storm.id, loss_cents: 0, deductible_cents: 0, payable_cents: 0 }
    for report in counted {
      borne = min(@deductibles[policy] - share.deductible_cents, report.cents)
      share.loss_cents += report.cents
      share.deductible_cents += borne
      share.payable_cents += report.cents - borne
    }

    shares.push(share)
  }

  shares
}

pub fn Model.payable(self, policy: Int) -> Int { @shares(policy).sum(share => share.payable_cents) }

// The lowest id of the claims that would stop the storm from being split into these parts.
pub fn Model.left_out(self, storm_id: Int, parts: [Storm]) -> Int? {
  @reports
    .filter(report => @event_of(report) == storm_id and not report.is_withdrawn)
    .filter(report => not parts.any(piece => piece.struck(report)))
    .map(report => report.id)
    .min()
}

pub data Pick { between: List<Int>, choose: Int }

pub fn Model.regroup(edit self, retired: [Int], added: [Storm], picks: [Pick] = []) {
  before = @reports.map(report => @fitting(report))
  @storms.retain(storm => not retired.has(storm.id))
  @storms.extend(added)
  @lapse_choices()
  for at in 0..@reports.size {
    fitting = @fitting(@reports[at])
    if fitting == before[at] or @event_of(@reports[at]) is not none { continue }
    pick = picks.first_where(pick => Set.of(pick.between) == Set.of(fitting)) else continue
    @reports[at].chosen = pick.choose
    @reports[at].offered = fitting
  }
}

// What a claim shows of where it stands.
fn Model.standing(self, report: Report) -> (Text, Int?, List<Int>, List<Int>) {
  (@status(report), @event_of(report), @fitting(report), @flags(report))
}

// The claims that a regrouping refiled and left waiting, each with the storms that it fits.
pub fn Model.left_waiting(self, before: Model) -> List<(Report, List<Int>)> {
  var found = List<(Report, List<Int>)>()
  for at, report in @reports {
    if @status(report) == "waiting" and @standing(report) != before.standing(before.reports[at]) {
      found.push((report, @fitting(report)))
    }
  }

  found
}

pub data Overlap is Json { between: List<Text>, claims: Int, amount_cents: Int }

pub fn overlaps(waiting: [(Report, List<Int>)]) -> List<Overlap> {
  waiting.sorted_by(pair => pair.0.id).group_by(pair => pair.1).map((fitting, group) => Overlap {
    between: fitting.map(id => "Storm {id}"),
    claims: group.size,
    amount_cents: group.sum(pair => pair.0.cents),
  })
}

// Call this after any change in which storms a report fits.
pub fn Model.lapse_choices(edit self) {
  for at in 0..@reports.size {
    fitting = @fitting(@reports[at])
    edit report = @reports[at]
    chosen = report.chosen else continue
    if not fitting.has(chosen) or fitting.any(id => not report.offered.has(id)) {
      report.chosen = none
    }

    report.offered = fitting
  }
}
