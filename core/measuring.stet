// Measures fields as they're needed, within an allowance.
//
// A survey is the rule for what a field is and costs, but few are run. Most fields come by a
// shortcut, which is to mend the old one or else to flood the floor. That's billed as the survey
// that it stands in for, and takes effect on the same tick, so a caller can't tell which was done.
part of atlas

// A field that has missed more changes than this is measured afresh.
const remembered_changes = 256

// One field is measured at a time.
type InHand = nothing | survey(Surveying) | shortcut(Shortcut)

// If the walls have changed since the sweep began, it has how many changes there had been by then.
data Surveying { sweep: Sweep, stale_since: Size? = none }

// A field that's waiting until its bill is paid. One that was mended is still in the mender.
data Shortcut {
  need: Need,
  findings: Findings,
  bill: Bill,
  flooded: Field?,
  // The allowances that it has used up.
  payments: List<Size> = [],
}

// Notes the need for an up-to-date field that covers a cell, unless there's no way from there to
// the goal.
pub fn Atlas.add_need(edit self, goal: Goal, from: Cell) {
  is_usable = @is_measured(goal, from)
  if is_usable and @entry(goal).stale_since is none { return }
  @backlog.add(Need { goal, from }, if is_usable { :renewal } else { :new_trip })
}

// Works on the needs, and returns how much of the allowance that took. If it leaves any, all the
// needs have been met.
pub fn Atlas.measure(edit self, allowance: Size) -> Size {
  claim result <= allowance

  // These are about the work that's really done, and not what it's billed as.
  claim survey.looks() <= 4 * result
  claim flood.spread_tile.calls.size <= max(allowance, 256)
  claim Mender.set.calls.size <= allowance / 8 + 21

  @mender.begin_tick(allowance)
  @flood.begin_tick(allowance)
  var left = allowance
  while left > 0 {
    invariant survey.looks() <= 4 * (allowance - left)
    invariant flood.spread_tile.calls.size + @flood.tick_budget <= max(allowance, 256)
    invariant Mender.set.calls.size + @mender.changes_left() <= allowance / 8 + 21

    before = left
    match edit @in_hand {
      :nothing => @begin(@next_need() else break, allowance)
      :survey(surveying) => if @survey.work(edit surveying.sweep, edit @patterns, edit left) {
        @finish()
      }
      :shortcut(shortcut) => if shortcut.bill.pay(edit left) {
        @finish()
      } else {
        shortcut.payments.push(before)
      }
    }

    @backlog.charge(before - left)
  }

  @backlog.forget_latest()
  allowance - left
}

fn Atlas.next_need(edit self) -> Need? {
  // A field that was measured for one worker may stop short of others who need it. The last goes
  // first, or a file that came in order would be measured to one worker after another.
  if @backlog.is_empty() {
    var unmet = @backlog.take_latest()
    while unmet.pop_back() is some(need) { @add_need(need.goal, need.from) }
  }

  @backlog.take_next()
}

fn Atlas.begin(edit self, need: Need, allowance: Size) {
  claim @floor == old @floor

  avoided = @avoided_by(need.goal).filter(cell => @floor.has(cell))
  @floor.remove_all(avoided)
  found = @find_shortcut(need, allowance)
  @floor.add_all(avoided)
  proof bitboard.same_bits_make_the_same_board(@floor, old @floor)
  @in_hand = match take found {
    some(shortcut) => :shortcut(shortcut)
    none => :survey(Surveying { sweep: @begin_survey(need) })
  }
}

fn Atlas.begin_survey(edit self, need: Need) -> Sweep {
  entry = @entries[need.goal.number]
  @survey.begin(entry.field.goal, need.from, entry.radius, entry.avoided)
}

// A shortcut is taken all at once, and may have to be redone as a survey all at once. So it's only
// for a field that one tick's allowance could pay for.
fn Atlas.find_shortcut(edit self, need: Need, allowance: Size) -> Shortcut? {
  claim flood.spread_tile.calls.size <= old @flood.tick_budget - @flood.tick_budget
  claim Mender.set.calls.size <= (old @mender).changes_left() - @mender.changes_left()

  (goal, radius) = (@site_of(need.goal), @entry(need.goal).radius)
  if @entry(need.goal).field.census is some(census) and census.covered > allowance { return none }

  mended = @mend(need)
  findings = mended else try @flood.run(@floor, goal, need.from, radius, allowance)
  bill = @survey.bill(goal, findings)
  if bill.total() > allowance { return none }
  if mended is not none { return Shortcut { need, findings, bill, flooded: none } }
  flooded = @flood.field(@floor, goal, findings.census, bill.area, edit @patterns)
  Shortcut { need, findings, bill, flooded }
}

fn Atlas.mend(edit self, need: Need) -> Findings? {
  entry = @entry(need.goal)
  missed = @change_count - entry.measured_at
  if missed > remembered_changes { return none }
  order = Order { wanted: need.from, radius: entry.radius, was_exhaustive: entry.is_exhaustive }
  stale = Distances { field: entry.field, patterns: @patterns }
  for cell in @changes.last_items(missed) { stale.prefetch(cell) }
  @mender.mend(stale, @floor, @changes.last_items(missed), order)
}

// Comes before a change to the walls is counted.
fn Atlas.note_wall_for_measuring(edit self, cell: Cell, is_wall: Bool) {
  @abandon_shortcut()
  if @changes.size == 2 * remembered_changes { @changes.remove_range(0, remembered_changes) }
  @changes.push(cell)
  @survey.set_wall(cell, is_wall)
  if edit @in_hand is :survey(surveying) {
    surveying.stale_since = surveying.stale_since else @change_count
  }
}

// A shortcut can't outlast its goal, or the floor that it was found on. So the survey that it stood
// in for is run after all, as far as it has been paid for.
fn Atlas.abandon_shortcut(edit self) {
  :shortcut(shortcut) = edit @in_hand else return
  if shortcut.flooded.take() is some(field) { field.release(edit @patterns) }
  (need, payments) = (shortcut.need, replace(edit shortcut.payments, []))
  var sweep = @begin_survey(need)
  for payment in payments {
    var left = payment
    if @survey.work(edit sweep, edit @patterns, edit left) { panic("its bill isn't paid yet") }
  }

  @in_hand = :survey(Surveying { sweep })
}

fn Atlas.finish(edit self) {
  match replace(edit @in_hand, :nothing) {
    :nothing => panic("there's something to finish")
    :survey(surveying) => @finish_survey(surveying)
    :shortcut(shortcut) => @finish_shortcut(shortcut)
  }
}

fn Atlas.finish_shortcut(edit self, take shortcut: Shortcut) {
  Shortcut { need, findings, bill, flooded, .. } = take shortcut
  @mark_measured(need.goal.number, findings.radius, findings.is_exhaustive, stale_since: none)
  edit entry = @entries[need.goal.number]
  if take flooded is some(field) {
    return replace(edit entry.field, field).release(edit @patterns)
  }

  @mended_blocks.clear()
  is_exact = @patterns.pack(@mender.sheets, edit @mended_blocks)
  entry.field.census = if is_exact { findings.census } else { none }
  entry.field.set_area(bill.area, edit @patterns)
  for index, block in @mended_blocks {
    @patterns.release(entry.field.replace_block(@mender.anchors[index], block))
    if not is_exact {
      entry.field.add_milestones(@mender.anchors[index], @mender.sheets[index])
    }
  }
}

fn Atlas.finish_survey(edit self, take surveying: Surveying) {
  var Surveying { sweep, stale_since } = take surveying

  // Everyone may have given up on this goal since the sweep began.
  course = Course { site: sweep.field.goal, avoided: sweep.avoided }
  number = @numbers.get(course) else return sweep.field.release(edit @patterns)
  @mark_measured(number, sweep.radius, sweep.is_exhaustive(), stale_since)
  if stale_since is not none { sweep.field.census = none }
  replace(edit @entries[number].field, take sweep.field).release(edit @patterns)
}
