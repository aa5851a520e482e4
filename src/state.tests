import random
import ./bars { Bar }
import ./convergence
import ./helpers { edit_of, shown }
import ./model {
  Model, random_churn, random_churn_or_split, random_edit, random_edit_or_split, random_mix,
}
import ./staff { Staff }

const opening = [
  "insert_bar 0 3/4",
  "insert_note 0.0 C4 1/4",
  "insert_note 0.1 D4 1/4",
  "insert_bar 1 3/4",
  "insert_note 1.0 E4 1/4",
  "insert_note 1.1 F4 1/4",
]

// Rebuilds all that isn't saved.
fn State.restart(edit self) {
  @cache.clear()
  @load(@replay_history() else panic("the history should replay"))
}

// Restarts on the history as an older server would have saved it.
fn State.upgrade(edit self) {
  for revision in 1..=@revision() {
    _ = @history.update(revision, entry => { entry.trailing_tombstones = 0 })
  }

  @restart()
}

fn empty_state() -> State {
  var state = State {}
  state.restart()
  state
}

fn submission(id: Name, base: Revision, line: Str) -> Submission {
  Submission { id, base, action: edit_of(line) }
}

// Submits an edit under a new id, and returns why it was refused, if it was.
fn State.refusal_of(edit self, base: Revision, line: Str) -> Text? {
  :refused(reason) = @submit("ann", submission("e{@receipts.size()}", base, line)) else return none
  reason.explain()
}

fn opened_state() -> State {
  var state = empty_state()
  for line in opening { expect state.refusal_of(state.revision(), line) is none }
  state
}

// Submits edits that were all made while looking at the opening, which is revision 6. Returns the
// score, or else why the last edit was refused.
fn race(lines: [Str]) -> Text {
  var state = opened_state()
  for line in lines[..lines.size - 1] { expect state.refusal_of(6, line) is none }
  state.refusal_of(6, lines[lines.size - 1]) else shown(state.score().value)
}

test "an edit lands on the note that its author was looking at" {
  expect race(["insert_bar 0 2/4", "insert_note 1.0 G4 1/4", "delete_bar 0", "set_pitch 1.1 F#4"])
    == "bar 0 2/4; bar 1 3/4 G4:1/4 E4:1/4 F#4:1/4"
  expect race(["delete_note 0.0", "add_slur 0.1 1.0"])
    == "bar 0 3/4 D4:1/4; bar 1 3/4 E4:1/4 F4:1/4; slur 0.0 1.0"
}

test "insertions into one gap go in the order that they arrived" {
  expect race(["delete_bar 1", "insert_note 0.1 A4 1/8", "insert_note 0.1 B4 1/8"])
    == "bar 0 3/4 C4:1/4 A4:1/8 B4:1/8 D4:1/4"
  expect race(["delete_bar 0", "delete_bar 1", "insert_bar 2 2/4", "insert_bar 2 6/8"])
    == "bar 0 2/4; bar 1 6/8"
}

test "insertions on either side of a note keep their sides, whenever it's deleted" {
  before = "insert_note 0.1 A4 1/8"
  after = "insert_note 0.2 B4 1/8"
  var lines: List<Str> = if each(true, false) { [before, after] } else { [after, before] }
  lines.insert(each(0..=2), "delete_note 0.1")
  lines.push("delete_bar 1")
  expect race(lines) == "bar 0 3/4 C4:1/4 A4:1/8 B4:1/8"
}

test "a pitch and a length both apply, and the later of two pitches wins" {
  expect race(["delete_bar 1", "set_pitch 0.0 A4", "set_length 0.0 1/8", "set_pitch 0.0 B4"])
    == "bar 0 3/4 B4:1/8 D4:1/4"
}

test "deleting a note twice doesn't take its neighbor" {
  expect race(["delete_note 0.0", "delete_note 0.0"]) == "the note was deleted in revision 7"
  expect race(["delete_bar 0", "delete_bar 0"]) == "the bar was deleted in revision 7"
}

test "of two edits that overfill a bar together, the later is refused" {
  first = each("insert_note 0.0 G4 1/4", "set_length 0.0 1/2", "set_meter 0 2/4")
  second = each("insert_note 0.2 A4 1/8", "set_length 0.1 3/8")
  expect race([second]).starts_with("bar 0")
  expect race([first, second]) == "the bar would overflow by 1/8 of a whole note"
}

test "a slur that's drawn while its bar is being removed doesn't survive, in either order" {
  expect race(["delete_bar 1", "add_slur 0.0 1.1"]) == "the bar was deleted in revision 7"
  expect race(["add_slur 0.0 1.1", "delete_bar 1"]) == "bar 0 3/4 C4:1/4 D4:1/4"
}

test "a slur doesn't attach to a note that took the deleted one's place" {
  expect race(["delete_note 1.0", "insert_note 1.0 E4 1/4", "add_slur 0.0 1.0"])
    == "the note was deleted in revision 7"
}

test "an edit can't reach a note that its author hadn't seen" {
  expect race(["insert_note 0.2 G4 1/4", "delete_note 0.2"]) == "there's no such note"
}

test "an edit that missed a split follows its note, or a later bar" {
  expect race(["split_bar 0.1 1/4 2/4", "set_pitch 0.1 D#4", "add_slur 0.0 0.1", "set_meter 1 2/4"])
    == "bar 0 1/4 C4:1/4; bar 1 2/4 D#4:1/4; bar 2 2/4 E4:1/4 F4:1/4; slur 0.0 1.0"
}

test "a bar that has been split isn't deleted, given a meter or split by someone who saw it whole" {
  late = each("delete_bar 0", "set_meter 0 4/4", "split_bar 0.{each(0..=2)} 2/4 2/4")
  expect race(["split_bar 0.{each(0, 1)} 2/4 2/4", late]) == "the bar was split in revision 7"
}

test "a split is refused for the earliest split of its bar, whatever became of the halves" {
  var state = opened_state()
  expect state.refusal_of(6, "split_bar 0.1 3/4 3/4") is none
  later = each("delete_bar AT", "delete_note AT.0", "split_bar AT.0 3/4 3/4")
  expect state.refusal_of(7, later.replace("AT", "{each(0, 1)}")) is none
  expect state.refusal_of(6, "split_bar 0.{each(0, 1)} 1/4 1/4")
    == "the bar was split in revision 7"
}

test "an insertion that missed a split stays with what it was put before" {
  expect race([
    "delete_bar 1",
    "split_bar 0.1 2/4 2/4",
    "insert_note 0.2 B4 1/8",
    "insert_note 0.1 A4 1/8",
    "insert_note 0.0 G4 1/8",
    "insert_bar 1 6/8",
    "insert_bar 0 5/8",
  ]) == "bar 0 5/8; bar 1 2/4 G4:1/8 C4:1/4; bar 2 2/4 A4:1/8 D4:1/4 B4:1/8; bar 3 6/8"
}

test "a deleted note just before a split stays in the first bar" {
  var lines: List<Str> = ["split_bar 0.1 2/4 2/4", "insert_note 0.0 G4 1/8"]
  lines.insert(each(0..=2), "delete_note 0.0")
  lines.push("delete_bar 1")
  expect race(lines) == "bar 0 2/4 G4:1/8; bar 1 2/4 D4:1/4"
}

test "deleting one half refuses only the edits to that half" {
  var state = opened_state()
  half = each(0, 1)
  expect state.refusal_of(6, "split_bar 0.1 3/4 3/4") is none
  expect state.refusal_of(7, "delete_bar {half}") is none
  line = each("set_pitch AT A4", "insert_note AT A4 1/4")
  expect state.refusal_of(6, line.replace("AT", "0.{half}")) == "the bar was deleted in revision 8"
  expect state.refusal_of(6, line.replace("AT", "0.{1 - half}")) is none
}

test "a split follows its note, and is judged on the latest score" {
  split = "split_bar 0.1 1/4 2/4"
  expect race(["delete_bar 1", "delete_note 0.0", split]) == "bar 0 1/4; bar 1 2/4 D4:1/4"
  expect race(["delete_bar 1", split, split]) == "the bar was split in revision 8"
  expect race(["delete_note 0.1", split]) == "the note was deleted in revision 7"
  expect race(["insert_note 0.1 G4 1/8", split]) == "the bar would overflow by 1/8 of a whole note"
}

test "an edit can't be based on a revision that doesn't exist yet" {
  var state = empty_state()
  expect state.refusal_of(1, "insert_bar 0 4/4") == "there's no such revision"
}

test "a resent edit gets its first answer, and isn't applied again" {
  var state = opened_state()
  for _ in 0..2 {
    expect state.submit("bob", submission("x", 6, "insert_bar 0 2/4")) == :applied(7)
  }

  expect state.revision() == 7
}

test "a refused edit stays refused when it's resent, even if it would now fit" {
  var state = opened_state()
  too_long = submission("x", 6, "insert_note 0.0 G4 1/2")
  first = state.submit("bob", too_long)
  expect first is :refused(:overflow(_))
  expect state.refusal_of(6, "delete_note 0.0") is none
  expect state.submit("bob", too_long) == first
}

test "an id belongs to one edit by one author" {
  var state = opened_state()
  expect state.submit("bob", submission("x", 6, "delete_bar 0")) == :applied(7)
  expect state.submit("bob", submission("x", 6, "delete_bar 1")) == :refused(:id_reused)
  expect state.submit("bob", submission("x", 7, "delete_bar 0")) == :refused(:id_reused)
  expect state.submit("cy", submission("x", 6, "delete_bar 1")) == :applied(8)
}

fn is_saved(change: fn(edit State)) -> Bool {
  before = opened_state()
  var after = copy before, tx = saved_state.fake_tx("", Moment.epoch())
  change(edit after)
  saved_state.run_rules(before, after, edit tx)
  tx.broken_rule is none
}

test "the store refuses a change that forgets an edit or repeats one" {
  expect is_saved(state => { _ = state.refusal_of(6, "delete_bar 0") })
  expect not is_saved(state => state.history.remove(6))
  expect not is_saved(state => state.receipts.remove(("ann", "e0")))
  expect not is_saved(state => {
    state.history.insert(7, Entry {
      author: "ann",
      id: "e0",
      action: edit_of(opening[0]),
      digest: 0,
    })
  })
}

test "the store refuses a change that rewrites an edit or its answer" {
  expect not is_saved(state => {
    _ = state.history.update(6, entry => { entry.action = edit_of("delete_bar 0") })
  })

  expect not is_saved(state => {
    _ = state.receipts.update(("ann", "e0"), receipt => {
      receipt.outcome = :refused(:no_such_bar)
    })
  })
}

test "two histories that differ anywhere have different digests from then on" {
  var first = opened_state(), second = opened_state()
  expect first.refusal_of(6, "delete_bar 0") is none
  expect second.refusal_of(6, "delete_bar 1") is none
  expect first.refusal_of(7, "delete_bar 0") is none
  expect second.refusal_of(7, "delete_bar 0") is none
  expect first.version(6) == second.version(6)
  expect first.version(8) != second.version(8)
  expect first.version(9) is none
}

// Submits random edits from up to `max_lag` revisions back, and expects each to get the model's
// answer and leave its score. Returns the reasons that were given for refusals, or with
// corrections, just for those after a first step. The first `old_edits` stand for an older
// server's, so each is made from the revision just before it.
fn compare_with_model(
  seed: u64,
  max_lag: Size,
  draw: fn(Staff, edit random.Rng) -> Step,
  old_edits: Size = 0,
  has_corrections: Bool = false,
) -> List<Refusal> {
  var rng = random.new(seed), state = empty_state(), reasons = List<Refusal>()
  var models: List<Model> = [Model.new()], scores: List<Frozen<Score>> = [state.score()]
  for step in 0..300 {
    if step == old_edits { state.upgrade() }
    if step % 100 == 50 { state.restart() }
    latest = state.revision()
    base = if step < old_edits { latest } else { latest - rng.below(min(latest, max_lag) + 1) }
    seen = scores[base].staff
    action = if has_corrections and step >= old_edits {
      random_mix(seen, edit rng, draw)
    } else {
      Edit.of(draw(seen, edit rng))
    }

    outcome = state.submit("ann", Submission { id: "e{step}", base, action })

    expected = {
      models.push(models[latest].after(models[base], action))
      scores.push(state.score())
      Outcome.applied(latest + 1)
    } catch refusal {
      if refusal.step > 0 or not has_corrections { reasons.push(refusal.reason) }
      if action is :correction(_) { :refused_step(refusal) } else { :refused(refusal.reason) }
    }

    expect outcome == expected
    if base == latest and outcome is :applied(made) { expect state.change(made).action == action }
    expect models[state.revision()].matches(state.score().value)
  }

  expect state.replay_history()?.score.value == state.score().value
  reasons
}

test "edits from any past revision do what they do in a model that gives each note an id" (
  seed: u64,
) {
  _ = compare_with_model(seed, 8, random_edit)
}

test "insertions among many deleted neighbors go where they do in the model" (seed: u64) {
  _ = compare_with_model(seed, each(4, 40), random_churn)
}

test "insertions go where they do in the model, among what an older server deleted" (seed: u64) {
  _ = compare_with_model(seed, 60, random_churn, old_edits: 120)
}

test "corrections, and the edits that missed them, do what they do in the model" (seed: u64) {
  _ = compare_with_model(seed, each(2, 8), random_edit, has_corrections: true)
}

test "a correction's insertions go where they do in the model, among any deleted neighbors" (
  seed: u64,
) {
  _ = compare_with_model(seed, each(4, 40), random_churn, each(0, 120), has_corrections: true)
}

test "splits, and the edits that missed them, do what they do in the model" (seed: u64) {
  _ = compare_with_model(seed, 8, random_edit_or_split, has_corrections: each(false, true))
}

test "insertions go where they do in the model, among barlines and deleted neighbors" (seed: u64) {
  _ = compare_with_model(seed, each(4, 40), random_churn_or_split, has_corrections: true)
}

test "the random edits miss splits, both alone and in a correction's later steps" {
  has_corrections = each(false, true)
  reasons = [1, 2, 3, 4, 5].flat_map(
    seed => compare_with_model(u64(seed), 8, random_edit_or_split, 0, has_corrections)
  )
  expect reasons.any(it => it is :bar_split(_))
}

// The older server didn't record that the D4 had already gone when it deleted the C4.
test "notes that an older server deleted keep their order" {
  var state = opened_state()
  for line in ["delete_bar 1", "delete_note 0.1", "delete_note 0.0"] {
    expect state.refusal_of(6, line) is none
  }

  state.upgrade()
  expect state.refusal_of(6, "insert_note 0.1 B4 1/8") is none
  if each(true, false) { state.restart() }
  expect state.refusal_of(6, "insert_note 0.0 A4 1/8") is none
  expect shown(state.score().value) == "bar 0 3/4 A4:1/8 B4:1/8"
}

test "the random edits meet each reason that a small score can give for a refusal" {
  has_corrections = each(false, true)
  reasons = [1, 2, 3, 4, 5].flat_map(
    seed => compare_with_model(u64(seed), 8, random_edit, 0, has_corrections)
  )
  expect reasons.any(it => it is :overflow(_))
  expect reasons.any(it => it is :bar_deleted(_)) and reasons.any(it => it is :note_deleted(_))
  expect reasons.has(:no_such_bar) and reasons.has(:no_such_note) and reasons.has(:no_such_slur)
  expect reasons.has(:slur_exists) and reasons.has(:slur_on_rest)
  expect reasons.has(:slur_out_of_order)
}

// The bars of a score, or the notes of its first bar. Each is known by its beats or its ticks.
type Series = bars | notes

fn Series.ids(self, given: Score) -> List<Int> {
  match self {
    :bars => given.staff.bars.map(bar => Int(bar.meter.beats))
    :notes => given.staff.bars[0].notes.map(note => Int(note.ticks))
  }
}

fn Series.insertion(self, at: Size, id: Int) -> Text {
  if self is :bars { "insert_bar {at} {id}/4" } else { "insert_note 0.{at} C4 {id}/80640" }
}

fn Series.deletion(self, at: Size) -> Text {
  if self is :bars { "delete_bar {at}" } else { "delete_note 0.{at}" }
}

test "more may be deleted than a score or a bar can hold, and each keeps its place" {
  series = each(Series.all)
  var state = empty_state()
  if series is :notes { expect state.refusal_of(0, "insert_bar 0 4/4") is none }
  first = state.revision() + 1
  for _ in 0..=10_000 {
    expect state.refusal_of(state.revision(), series.insertion(0, 64)) is none
    expect state.refusal_of(state.revision(), series.deletion(0)) is none
  }

  // These go after the first that was entered, and then before the last, the second and the first.
  last = state.revision() - 1
  expect state.refusal_of(first, series.insertion(1, 4)) is none
  expect state.refusal_of(last, series.insertion(0, 3)) is none
  expect state.refusal_of(first + 2, series.insertion(0, 2)) is none
  expect state.refusal_of(first, series.insertion(0, 1)) is none
  expect series.ids(state.score().value) == [1, 2, 3, 4]
}

// What an author saw on each side of an insertion.
data Sides { earlier: List<Int>, later: List<Int> }

fn expect_sides_kept(now: [Int], sides: Map<Int, Sides>) {
  for index, first in now {
    for second in now[index + 1..] {
      expect not sides[second].later.any(between => sides[first].earlier.has(between))
    }
  }
}

// This knows nothing of where an insertion should go, but only what the authors wrote.
test "what was put before a note or bar comes out before what was put after it" (seed: u64) {
  series = each(Series.all)
  var rng = random.new(seed), state = empty_state(), sides = Map<Int, Sides>()
  if series is :notes { expect state.refusal_of(0, "insert_bar 0 4/4") is none }
  var views: List<List<Int>> = [[]]  // by revision, from the one in which the series was empty
  first_base = state.revision()
  for id in 1..=64 {
    view = rng.below(views.size)
    seen = views[view]
    at = rng.below(seen.size + 1)
    expect state.refusal_of(first_base + view, series.insertion(at, id)) is none
    sides[id] = Sides { earlier: seen[..at], later: seen[at..] }

    now = series.ids(state.score().value)
    expect_sides_kept(now, sides)
    views.push(now)
    while views[views.size - 1].size > rng.below(8) {
      deletion = series.deletion(rng.below(views[views.size - 1].size))
      expect state.refusal_of(state.revision(), deletion) is none
      views.push(series.ids(state.score().value))
    }
  }
}

fn ids_across_bars(staff_bars: [Frozen<Bar>]) -> List<Int> {
  staff_bars.flat_map(bar => bar.notes.map(note => Int(note.ticks)))
}

// Nor does this know where anything should go. Each note is known by its ticks.
test "splits move no note, and insertions keep their sides across the barlines" (seed: u64) {
  var rng = random.new(seed), state = empty_state(), sides = Map<Int, Sides>()
  expect state.refusal_of(0, "insert_bar 0 4/4") is none
  var views: List<Frozen<Score>> = [state.score()]  // from revision 1
  for id in 1..=64 {
    view = rng.below(views.size)
    seen = views[view].staff.bars
    bar = rng.below(seen.size)
    note = rng.below(seen[bar].notes.size + 1)
    before = ids_across_bars(state.score().staff.bars)
    match rng.below(3) {
      0 if note < seen[bar].notes.size => {
        if state.refusal_of(view + 1, "split_bar {bar}.{note} 4/4 4/4") is not none { continue }
        expect ids_across_bars(state.score().staff.bars) == before
      }
      1 if note < seen[bar].notes.size => if state.refusal_of(view + 1, "delete_note {bar}.{note}")
          is not none {
        continue
      }
      else => {
        expect state.refusal_of(view + 1, "insert_note {bar}.{note} C4 {id}/80640") is none
        ids = ids_across_bars(seen)
        at = ids_across_bars(seen[..bar]).size + note
        sides[id] = Sides { earlier: ids[..at], later: ids[at..] }
      }
    }

    expect_sides_kept(ids_across_bars(state.score().staff.bars), sides)
    views.push(state.score())
  }
}

test "clients that join and return at random times have the server's score and version" (
  seed: u64,
) {
  var rng = random.new(seed)
  var state = empty_state()
  var clients = List.filled(3, convergence.join(state))
  for step in 0..200 {
    edit client = clients[rng.below(3)]
    action = random_mix(client.score.staff, edit rng, random_edit_or_split)
    sent = Submission { id: "e{step}", base: client.version.revision, action }
    convergence.submit_elsewhere(edit state, "ann", sent, client)
    match rng.below(4) {
      0 => continue
      1 => client = convergence.join(state)
      else => convergence.catch_up(edit client, state)
    }

    expect client.score == state.score().value
    expect client.version == state.version(state.revision())
  }
}
