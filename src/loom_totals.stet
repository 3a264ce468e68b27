// The report of each loom's penalty points over a period.
import json { Json }
import server/http { Request, Staff }
import server/verbs { Verbs }
import ./geometry { Span }
import ./grading
import ./paging { CheckedQuery, Page, PageSize }
import ./scored_faults { score }
import ./state { database, State }
import ./units { meter }

pub fn add_routes(edit router: http.Router<Text>) {
  router.read("GET /reports/looms", list_loom_totals)
}

// `from` and `before` select cloths by when the loom started them.
data WantedTotals is http.Query {
  from: Moment? = none,
  before: Moment? = none,
  cursor: Text = "",
  limit: PageSize = 50,
}

data LoomTotal {
  loom: Text,
  cloths: Int = 0,
  finished_mm: Int = 0,
  faults: Int = 0,
  points: Int = 0,
  points_per_100m: Int? = none,
}

LoomTotal is Json { writes_null = true }

// The last meter of each cloth may be as short as 1 mm.
spec fn LoomTotal.is_within(self, cap: Int) -> Bool {
  @points * meter <= cap * (@finished_mm + @cloths * (meter - 1))
}

fn list_loom_totals(_: Staff<Text>, request: Request, wanted: WantedTotals) -> Page<LoomTotal> {
  query = CheckedQuery(request, wanted)
  database.read(request, state => {
    page = state.looms.all()
      .page(wanted.cursor, wanted.limit, (loom, _) => loom_total(state, loom, wanted))
    query.page(page.items, page.next)
  })
}

// Each cloth is scored whole, so a loom isn't charged twice for a fault that was cut in two.
fn loom_total(state: State, loom: Str, wanted: WantedTotals) -> LoomTotal {
  claim result.is_within(state.standard().penalties.cap_per_meter)

  table = state.standard().penalties
  var period = state.cloths.all_by(it => it.started).under(loom)
  if wanted.from is some(time) { period = period.from((loom, time)) }
  if wanted.before is some(time) { period = period.before((loom, time)) }

  var total = LoomTotal { loom }
  for row in take period {
    // Each cloth adds at most a cap for each of its meters.
    invariant total.is_within(table.cap_per_meter)

    shrinkage = row.value().shrinkage() else continue
    scored = score(state, row.key(), Span { start: 0, end: shrinkage.finished_mm }, table)

    // Without this step, the proof of the invariant is slow.
    prove scored.sum(it => it.points) * meter
      <= table.cap_per_meter * (shrinkage.finished_mm + meter - 1)
    total.cloths += 1
    total.finished_mm += shrinkage.finished_mm
    total.faults += scored.size
    total.points += scored.sum(it => it.points)
  }

  if total.cloths > 0 {
    total.points_per_100m = grading.points_per_100m(total.points, total.finished_mm)
  }

  total
}

// `State.rules` has the other half of these two proofs. A cut or a rewinding changes only rolls,
// and a change to a tag changes only tags.
pub proof fn totals_ignore_rolls(before: State, after: State, loom: Str, wanted: WantedTotals) {
  require after.differs_only_in_rolls(before)
  claim loom_total(after, loom, wanted) == loom_total(before, loom, wanted)
}

pub proof fn totals_ignore_tags(before: State, after: State, loom: Str, wanted: WantedTotals) {
  require after.differs_only_in_tags(before)
  claim loom_total(after, loom, wanted) == loom_total(before, loom, wanted)
}
