// The state of the interface, and what the scientist can do to it. There are no ports here.
import ./dither { Dither }
import ./field { Archived, Field, PlannedSeconds }
import ./fill { Fill }
import ./fill_text
import ./geometry { Cell, Grid, Point, Pose }
import ./mode { Mode, Setting, Stamp }
import ./mosaic { Mosaic }
import ./nudge
import ./plan { Plan, Pointing }
import ./planner { Planner }
import ./target

const max_zoom = 64

pub type App {
  pub readonly mode: Mode = :planning,
  pub readonly planner: Planner,
  pub readonly cursor: Cell,
  pub readonly zoom: Int = 1,
  // A pointing in the selected filter, which the arrows move in place of the cursor.
  pub readonly selected: Size? = none,
  // The length of the next pointing to be stamped.
  pub readonly seconds: PlannedSeconds,
  pub readonly dither: Dither = Dither {},
  // True during a run of moves and turns, which is undone as one change.
  pub readonly is_adjusting: Bool = false,
  // Shown until the next key.
  pub readonly notice: Text = "",
  // How many lookups a fill's search makes before keys are looked at again.
  slice: Int,
}
  // From when a pattern appears until it's kept or canceled, whatever is done to it, the plan from
  // before it is the next to be brought back.
  claim every pub method {
    if @mode is :dithering(_) {
      if old @mode is :dithering(_) {
        identical(@planner.past, old @planner.past)
      } else {
        @planner.follows(old @planner)
      }
    }
  }
  // Every change can be undone, alone or with the run of moves or the pattern that it belongs to.
  claim every pub method except [undo, redo, cancel_pattern] {
    @planner.follows(old @planner)
      or (identical(@planner.past, old @planner.past)
        and (identical(@plan(), old @plan()) or old @is_adjusting or old @mode is :dithering(_)))
  }
  // A run of moves starts with a change of its own, and doesn't outlast any other, or an undo.
  claim every pub method {
    if @is_adjusting {
      if old @is_adjusting {
        identical(@planner.past, old @planner.past)
      } else {
        @planner.follows(old @planner)
      }
    }
  }
  // A nudge that's on offer helps the plan as it is now, and never just an earlier one.
  claim if @mode is :offering_nudge(offered) { nudge.helps(offered, @planner.mosaic) }
  // A fill, too, is for the plan as it is now.
  claim if @mode.fill() is some(filling) {
    filling.starts_from(@planner.mosaic) and @selected is none and not @is_adjusting
  }
  // It's offered once its search has stopped, and only if it has a pointing.
  claim if @mode is :searching(filling) { filling.stop is none }
  claim if @mode.offered_fill() is some(offered) { offered.stop is not none and offered.count > 0 }
  // Nothing that's done during a fill, but accepting it, touches the plan, undo or redo.
  claim every pub method except [accept_fill] {
    if (old @mode).fill() is not none {
      identical(@planner.mosaic, old @planner.mosaic)
        and identical(@planner.past, old @planner.past)
        and identical(@planner.undone, old @planner.undone)
    }
  }
  // Nor does anything change the next stamp's time, not even accepting a fill with another.
  claim every pub method {
    if (old @mode).fill() is not none { @seconds == old @seconds }
  }
  claim every pub method except [start_fill] {
    if @mode.fill() is not none { (old @mode).fill() is not none }
  }

// Esc may wait for two slices, each with the drawing that follows it. So the larger the grid, the
// shorter the slice, and one with its drawing takes about a third of a second.
fn usual_slice(grid: Grid) -> Int { 1_000_000_000 - 160 * grid.columns * grid.rows }

pub fn App.new(take given: Field, take chosen: Plan, given_slice: Int? = none) -> App {
  cursor = Cell { column: given.grid.columns / 2, row: given.grid.rows / 2 }
  seconds = given.exposure_seconds
  slice = given_slice else usual_slice(given.grid)
  App { planner: Planner.new(Mosaic.new(Frozen.of(given), chosen)), cursor, seconds, slice }
}

pub fn App.mosaic(self) -> read Mosaic { @planner.mosaic }

pub fn App.plan(self) -> read Plan { @planner.mosaic.plan }

// What the map and the sidebar show.
pub fn App.shown(self) -> read Mosaic {
  if @mode.offered_fill() is some(offered) { offered.after } else { @planner.mosaic }
}

pub fn App.grid(self) -> Grid { @mosaic().field.grid }

// How many cells a long move covers.
pub fn App.stride(self) -> Int { max(5, max(@grid().columns, @grid().rows) / 25) }

pub fn App.zoom_in(edit self) { @zoom = min(@zoom * 2, max_zoom) }

pub fn App.zoom_out(edit self) { @zoom = max(@zoom / 2, 1) }

// Puts the cursor on the nearest cell of the grid.
fn App.put_cursor(edit self, cell: Cell) {
  grid = @grid()
  @cursor = Cell {
    column: cell.column.clamp(0, grid.columns - 1),
    row: cell.row.clamp(0, grid.rows - 1),
  }
}

pub fn App.cursor_point(self) -> Point { @grid().center_of(@cursor.column, @cursor.row) }

// The pose of whatever the arrows move: a pattern, a pointing or the cursor.
pub fn App.aim(self) -> Pose {
  if @mode is :dithering(placing) { return placing.around }
  if @selected is some(index) {
    @plan().pointings[index].pose
  } else {
    Pose { center: @cursor_point() }
  }
}

// The telescope's angle for that pose.
pub fn App.aim_degrees(self) -> F64 { geometry.in_degrees(@mosaic().field.center.angle_of(@aim())) }

// The cursor stays under the selected pointing, so the map and the readout follow it.
pub fn App.select(edit self, index: Size?) {
  proved require index is none or @mode.fill() is none

  @selected = index
  @is_adjusting = false
  @put_cursor(@grid().cell_at(@aim().center))
}

// Selects the next pointing in this filter if `step` is 1, or the one before if it's -1.
pub fn App.select_next(edit self, step: Int) {
  proved require @mode.stage() is :editing

  shown = @plan().in_filter()
  if shown.is_empty() {
    return @say("There are no new pointings in this filter. Space stamps one.")
  }

  place = shown.find_where(index => @selected == some(index)) else if step > 0 { -1 } else { 0 }
  @select(shown[(place + step).floor_mod(shown.size)])
}

// Goes back to planning, and leaves the plan as it is.
pub fn App.leave_mode(edit self) {
  claim identical(self, App { ..old self, mode: :planning })

  @mode = :planning
}

pub fn App.show_help(edit self) { @mode = :reading_help }

pub fn App.say(edit self, message: Str) { @notice = message }

fn App.change(edit self, take chosen: Plan) {
  proved require @mode.stage() is :editing

  @is_adjusting = false
  @planner.change(chosen)
}

fn App.new_pointing(self, pose: Pose) -> Pointing {
  Pointing { pose, filter: @plan().filter, seconds: @seconds }
}

// Stamps a footprint at the cursor, or a copy of the selected pointing.
pub fn App.stamp(edit self) {
  proved require @mode is :planning

  new = if @selected is some(index) { @plan().pointings[index] } else { @new_pointing(@aim()) }
  @change(Plan { ..@plan(), pointings: @plan().pointings + [new] })
  @select(@plan().pointings.size - 1)
}

const none_selected = "No pointing is selected. Space stamps one, and Tab selects one."

pub fn App.delete(edit self) {
  proved require @mode is :planning

  index = @selected else return @say(none_selected)
  var pointings = copy @plan().pointings
  _ = pointings.remove(index)
  @select(none)
  @change(Plan { ..@plan(), pointings })
}

// Deletes all the pointings in the selected filter.
pub fn App.start_over(edit self) {
  proved require @mode is :planning

  claim identical(@plan(), Plan { ..old @plan(), pointings: @plan().pointings })
  claim @plan().pointings
    == (old @plan()).pointings.filter(new => new.filter != (old @plan()).filter)

  kept = @plan().pointings.filter(new => new.filter != @plan().filter)
  count = @plan().pointings.size - kept.size
  if count == 0 {
    return @say("There are no pointings in this filter to delete.")
  }

  @select(none)
  @change(Plan { ..@plan(), pointings: kept })
  @say("Deleted {count.with_noun("pointing", "pointings")} in this filter.")
}

pub fn App.move(edit self, columns: Int, rows: Int) {
  proved require @mode is not :offering_nudge(_)

  claim @mode.continues(old @mode)

  if @selected is none and @mode is not :dithering(_) {
    return @put_cursor(Cell { column: @cursor.column + columns, row: @cursor.row + rows })
  }

  @adjust(Pose { ..@aim(), center: @grid().shifted(@aim().center, columns, rows) })
}

pub fn App.turn(edit self, degrees: Int) {
  proved require @mode is not :offering_nudge(_)

  claim @mode.continues(old @mode)

  @adjust(@aim().turned_by(degrees))
}

const out_of_reach = "A pointing has to stay within 10° of the patch's center."

fn App.adjust(edit self, pose: Pose) {
  proved require @mode is not :offering_nudge(_)

  claim @mode.continues(old @mode)

  if @mode is :dithering(_) { return @place_pattern(pose, @dither) }
  index = @selected else return @say(none_selected)
  if not geometry.is_in_reach(pose.center) { return @say(out_of_reach) }
  moved = @plan().with_pose(index, pose)
  if @is_adjusting { @planner.amend(moved) } else { @planner.change(moved) }
  @select(index)
  @is_adjusting = true
}

// The selection is dropped, since its place in the list may hold another pointing afterward.
pub fn App.undo(edit self) {
  proved require @mode is :planning

  claim if (old @planner.past).is_empty() {
    identical(@planner, old @planner)
  } else {
    @planner.precedes(old @planner)
  }

  @select(none)
  if not @planner.undo() { @say("There's nothing to undo.") }
}

pub fn App.redo(edit self) {
  proved require @mode is :planning

  claim if (old @planner.undone).is_empty() {
    identical(@planner, old @planner)
  } else {
    (old @planner).precedes(@planner)
  }

  @select(none)
  if not @planner.redo() { @say("There's nothing to redo.") }
}

pub fn App.next_filter(edit self) {
  proved require @mode is :planning

  // Each filter keeps its goal, and they share the target.
  claim identical(@plan(), Plan { ..old @plan(), filter: @plan().filter })

  filters = copy @mosaic().field.filters
  next = if filters.find(@plan().filter) is some(place) { (place + 1) % filters.size } else { 0 }
  if filters[next] == @plan().filter { return @say("There's only one filter.") }
  @select(none)
  @change(Plan { ..@plan(), filter: filters[next] })
}

pub fn App.ask(edit self, setting: Setting) { @mode = :asking(:setting(setting), "") }

pub fn App.type_letter(edit self, letter: Char) {
  if edit @mode is :asking(_, typed) { typed.push_char(letter) }
}

pub fn App.erase_letter(edit self) {
  if edit @mode is :asking(_, typed) { _ = typed.pop() }
}

// Goes back to what she was doing before the question.
pub fn App.close_question(edit self) {
  match @mode {
    :asking(:fill_time(_), _) => @mode = :offering_fill(@take_fill())
    else => @mode = :planning
  }
}

// An answer that's refused is kept, to be corrected.
pub fn App.answer(edit self) {
  match @mode {
    :asking(:setting(setting), typed) => @set(setting, typed)
    :asking(:fill_time(_), typed) => @set_fill_time(typed)
    else => panic("there's a question")
  }
}

fn App.set(edit self, setting: Setting, typed: Str) {
  proved require @mode.stage() is :editing

  // A goal is set for the selected filter alone, and one that's refused changes nothing.
  claim if setting is :goal {
    if typed.to_int() is some(seconds) and 1 <= seconds <= 1_000_000_000 {
      @plan().goal(@mosaic().field.value) == seconds
        and (identical(@plan(), old @plan()) or @plan().sets_goal(old @plan(), seconds))
    } else {
      identical(@plan(), old @plan())
    }
  }

  // The night or the overhead becomes what she typed, if that's in range, and nothing else changes.
  claim if setting is :night {
    identical(@plan(), Plan { ..old @plan(), night: @plan().night })
      and @plan().night
        == if typed.to_int() is some(n) and 0 <= n <= 86_400 { n } else { old @plan().night }
  }

  claim if setting is :overhead {
    identical(@plan(), Plan { ..old @plan(), overhead: @plan().overhead })
      and @plan().overhead
        == if typed.to_int() is some(n) and 0 <= n <= 3_600 { n } else { old @plan().overhead }
  }

  seconds = setting.seconds_in(typed) else return @say(setting.refusal())

  var chosen = copy @plan()
  match setting {
    :goal => chosen.goals[@plan().filter] = seconds
    :exposure => {
      @seconds = seconds
      if @selected is some(index) { chosen.pointings[index].seconds = seconds }
    }
    :night => chosen.night = seconds
    :overhead => chosen.overhead = seconds
  }

  if chosen != @plan() { @change(chosen) }
  @mode = :planning
}

// The old target stays until the new outline is closed.
pub fn App.start_outline(edit self) {
  @select(none)
  @mode = :outlining([])
}

pub fn App.add_corner(edit self) {
  corner = @cursor_point()
  if edit @mode is :outlining(corners) and corners.last() != some(corner) { corners.push(corner) }
}

pub fn App.remove_corner(edit self) {
  if edit @mode is :outlining(corners) { _ = corners.pop() }
}

// The outline that's being drawn, whose last corner is the cursor.
pub fn App.draft_outline(self) -> List<Point> {
  :outlining(placed) = @mode else return []
  var corners = placed + [@cursor_point()]
  corners.dedup()
  target.outline_through(corners)
}

pub fn App.close_outline(edit self) {
  // The target becomes the outline that was on the screen, and nothing else changes.
  spec drawn = old @draft_outline()
  claim identical(
    @plan(),
    if drawn.size < 2 { old @plan() } else { Plan { ..old @plan(), outline: drawn } },
  )

  outline = @draft_outline()
  if outline.size < 2 {
    return @say("Space puts a corner. Two make a box, and more a polygon.")
  }

  @change(Plan { ..@plan(), outline })
  @mode = :planning
}

// Stamps a pattern at the cursor. It then moves as one, until it's kept or canceled.
pub fn App.start_pattern(edit self) {
  proved require @mode.stage() is :editing

  claim @mode.stage() is :editing

  @place_pattern(@aim(), @dither)
}

pub fn App.next_pattern(edit self) {
  proved require @mode.stage() is :editing

  claim @mode.stage() is :editing

  @place_pattern(@aim(), Dither { ..@dither, pattern: @dither.pattern.next() })
}

pub fn App.spread_pattern(edit self, cells: Int) {
  proved require @mode.stage() is :editing

  claim @mode.stage() is :editing

  @place_pattern(@aim(), Dither { ..@dither, step_cells: max(1, @dither.step_cells + cells) })
}

fn App.place_pattern(edit self, around: Pose, shape: Dither) {
  proved require @mode.stage() is :editing

  claim @mode is :dithering(_) or identical(@mode, old @mode)

  poses = shape.poses(@grid(), around)
  if not poses.all(pose => geometry.is_in_reach(pose.center)) { return @say(out_of_reach) }

  first = if @mode is :dithering(placing) { placing.first } else { @plan().pointings.size }
  pointings = @plan().pointings[..first] + poses.map(pose => @new_pointing(pose))
  chosen = Plan { ..@plan(), pointings }
  if @mode is :dithering(_) { @planner.amend(chosen) } else { @change(chosen) }
  @mode = :dithering(Stamp { around, first })
  @dither = shape
  @select(none)
}

pub fn App.cancel_pattern(edit self) {
  proved require @mode.stage() is :editing

  claim (old @planner.past).is_empty() or @planner.precedes(old @planner)

  @mode = :planning
  @undo()
}

// Offers a nudge for the selected pointing, or for whichever gains most if none is selected.
pub fn App.suggest(edit self) {
  proved require @mode.stage() is :editing

  claim identical(@planner, old @planner)

  if @plan().in_filter().is_empty() {
    return @say("There's nothing to nudge. Space stamps a pointing.")
  }

  if @mosaic().short_count == 0 { return @say("No target cell is short.") }

  tried: List<Size> = if @selected is some(index) { [index] } else { @plan().in_filter() }
  offered = nudge.suggest(@mosaic(), tried) else return @say(
    if @selected is none {
      "No small move of one pointing helps. Try another pointing, or longer ones."
    } else {
      "No small move of this pointing helps. Esc and then n tries them all."
    }
  )

  @select(offered.index)
  @mode = :offering_nudge(offered)
}

// The selection is dropped, so that the next suggestion looks at every pointing again.
pub fn App.accept_nudge(edit self) {
  require @mode is :offering_nudge(_)

  claim @mosaic().short_count < old @mosaic().short_count

  // She gets the very plan that was offered, with the depth and the count that went with it.
  claim old @mode is :offering_nudge(offered) and identical(@planner.mosaic, offered.after)
  claim @planner.follows(old @planner) and @planner.undone.is_empty()

  before = @mosaic().short_count
  :offering_nudge(offered) = replace(edit @mode, :planning) else panic("a nudge is required")
  @select(none)
  @planner.adopt(offered.after)
  @say("Nudged. Short cells fell from {before} to {@mosaic().short_count}.")
}

pub fn App.start_fill(edit self) {
  claim identical(@planner, old @planner)

  @select(none)
  if @mosaic().target_size() == 0 {
    return @say("There's no target to fill. Press t to outline one.")
  }

  var filling = Fill.new(@mosaic(), @seconds)
  filling.advance(@slice)
  @show_fill(filling)
}

pub fn App.continue_fill(edit self) {
  var filling = @take_fill()
  filling.advance(@slice)
  @show_fill(filling)
}

pub fn App.interrupt_fill(edit self) {
  var filling = @take_fill()
  filling.interrupt()
  @show_fill(filling)
}

fn App.take_fill(edit self) -> Fill {
  match replace(edit @mode, :planning) {
    :searching(filling) | :offering_fill(filling) | :asking(:fill_time(filling), _) => filling
    else => panic("there's a fill")
  }
}

fn App.show_fill(edit self, take filling: Fill) {
  proved require filling.starts_from(@mosaic()), @selected is none, not @is_adjusting

  match filling.stop {
    none => @mode = :searching(filling)
    some(stop) if filling.count == 0 => @say(fill_text.why_none(stop))
    some(_) => @mode = :offering_fill(filling)
  }
}

// Drops the last pointing on offer if `step` is -1, or puts one back if it's 1.
pub fn App.trim_fill(edit self, step: Int) {
  if edit @mode is :offering_fill(filling) and 1 <= filling.count + step <= filling.found.size {
    filling.offer_first(filling.count + step)
  }
}

pub fn App.ask_fill_time(edit self) {
  require @mode is :offering_fill(_)

  @mode = :asking(:fill_time(@take_fill()), "")
}

fn App.set_fill_time(edit self, typed: Str) {
  proved require @mode is :asking(:fill_time(_), _)

  // Only the offer changes, and not the plan or the next stamp's time.
  claim identical(self, App { ..old self, mode: @mode, notice: @notice })

  // Its pointings stay where they are, and either all get the time that she typed or none changes.
  claim (old @mode).offered_fill() is some(was)
    and @mode.offered_fill() is some(now)
    and now.count == was.count
    and now.found.size == was.found.size
    and (every i, new in now.found { new.pose == was.found[i].pose })
    and (typed.to_int() == some(Int(now.seconds))
      or identical(self, App { ..old self, notice: @notice }))

  seconds = Setting.exposure.seconds_in(typed) else return @say(Setting.exposure.refusal())
  if edit @mode is :asking(:fill_time(offered), _) {
    offered.set_seconds(@planner.mosaic, seconds) catch needless {
      return @say(fill_text.why_too_long(offered, needless))
    }
  }

  @close_question()
}

// An offer that has been lengthened past the night stays, to be trimmed or shortened.
pub fn App.accept_fill(edit self) {
  require @mode is :offering_fill(_)

  // She gets the very mosaic that was shown, as one change that only adds pointings.
  claim old @mode is :offering_fill(filling)
    and if filling.after.plan.fits_night() {
      identical(@planner.mosaic, old @shown())
        and @planner.follows(old @planner)
        and @plan().adds_to(old @plan(), filling.found[..filling.count])
    } else {
      identical(self, App { ..old self, notice: @notice })
    }

  // It never takes the plan over the night, and only refuses a fill that she has made longer.
  claim identical(@planner, old @planner) or @plan().fits_night()
  claim old @mode is :offering_fill(filling)
    and (filling.seconds > filling.searched_seconds or @planner.follows(old @planner))

  proposed = @mode.offered_fill() else panic("an offer is required")
  proof fill.offer_is_true(proposed, @mosaic())
  if proposed.after.plan.overrun() is some(over) { return @say(fill_text.why_not_accepted(over)) }

  offered = @take_fill()
  @planner.adopt(offered.after)
  @say("Added {offered.count.with_noun("pointing", "pointings")} to the plan.")
}

// The archive's exposures in the selected filter, by their indexes.
pub fn App.archive_in_filter(self) -> List<Size> {
  var indexes = List<Size>()
  for index, past in @mosaic().field.archive {
    if past.exposure.filter == @plan().filter { indexes.push(index) }
  }

  indexes
}

pub fn App.browse(edit self) {
  if @archive_in_filter().is_empty() { return @say("The archive has nothing in this filter.") }
  @select(none)
  @mode = :browsing(0)
}

pub fn App.highlight(edit self, place: Size) { @mode = :browsing(place) }

pub fn App.browsed(self) -> Archived? {
  :browsing(place) = @mode else return none
  @mosaic().field.archive[@archive_in_filter()[place]]
}

pub fn App.toggle_rejection(edit self) {
  claim old @browsed() is some(past)
    and @plan().rejects(past) != (old @plan()).rejects(past)
    and @plan().differs_by_verdict(old @plan(), past.id)

  past = @browsed() else panic("the archive is being browsed")
  @change(@plan().with_verdict(past, not @plan().rejects(past)))
}

// A pattern is stamped, changed in every way that it can be, and canceled. The plan and its history
// are then exactly as they were. Nothing calls this: it's here to be proved.
pub fn canceled_pattern_leaves_nothing(
  take state: App,
  steps: [(Int, Int, Int, Int)],
) -> ProofOnly<Bool> {
  require state.mode is :planning

  claim result

  spec before = state.planner
  state.start_pattern()
  if state.mode is :dithering(_) {
    for (columns, rows, degrees, cells) in steps {
      invariant state.mode is :dithering(_) and state.planner.follows(before)

      state.move(columns, rows)
      state.turn(degrees)
      state.spread_pattern(cells)
      state.next_pattern()
    }

    state.cancel_pattern()
  }

  proof_only(
    identical(state.plan(), before.mosaic.plan) and identical(state.planner.past, before.past)
  )
}
