// A slow, plain model of a score, written from the spec. Every bar and note has an id that never
// changes, so nothing has to be transformed or moved. It shares only types with the real code.
import random
import ./edits {
  AtBar, AtNote, BarMeter, Correction, Edit, NewLength, NewNote, NewPitch, Place, Slur, Split, Step,
  Steps,
}
import ./notation { Beats, Meter, Note, Pitch, Ticks }
import ./refusals { Loss, Overflow, Refusal, StepRefusal }
import ./score { Score }
import ./staff { Staff }

const quarter = 20_160

data ModelNote { id: Int, pitch: Pitch, ticks: Ticks }

// A bar's start and end have ids too, which are what insertions are put before.
data ModelBar { id: Int, start: Int, end: Int, meter: Meter, notes: List<ModelNote> = [] }

const ids_per_step = 4

fn new_bar(id: Int, meter: Meter) -> ModelBar { ModelBar { id, start: id + 1, end: id + 2, meter } }

// Neither half is the old bar, but the first has its start, and the second has its end.
fn split_in(edit all: List<ModelBar>, at: Place, split: Split, id: Int) {
  ModelBar { start, end, notes, .. } = all.remove(at.bar)
  all.insert(at.bar, ModelBar {
    id,
    start,
    end: id + 1,
    meter: split.first,
    notes: notes[..at.note],
  })

  all.insert(at.bar + 1, ModelBar {
    id: id + 2,
    start: id + 3,
    end,
    meter: split.second,
    notes: notes[at.note..],
  })
}

pub type Model {
  revision: Size = 0,
  step_id: Size = 0,  // the first of the ids that the latest step could give out
  bars: List<ModelBar> = [],
  slurs: List<(Int, Int)> = [],
  lost: List<(Int, Refusal)> = [],  // each id that has gone and why, oldest first

  // The start of every bar that there has ever been, in order, and every note by its bar's end.
  bar_order: List<Int> = [],
  note_orders: Map<Int, List<Int>> = Map(),

  // In what a correction's author is looking at, the bar that each of their own halves was cut
  // from.
  cut_from: Map<Int, Int> = Map(),
}

pub fn Model.new() -> Model { Model {} }

// Returns the model after an edit whose author was looking at `seen`.
pub fn Model.after(self, seen: Model, action: Edit) -> Model fails StepRefusal {
  var next = Model { ..self, revision: @revision + 1 }, view = copy seen
  var last_to_fill = Map<Int, Size>()  // by the bar's id
  for step, sent in action.steps() {
    if @loss_of(view, sent) is some(reason) { fail StepRefusal { step, reason } }
    next = next.after_step(view, sent) catch reason { fail StepRefusal { step, reason } }

    // Only the ids matter in what the author is looking at.
    id = next.step_id
    match sent {
      :insert_bar(BarMeter { bar, meter }) => view.bars.insert(bar, new_bar(id, meter))
      :delete_bar(AtBar { bar }) => { _ = view.bars.remove(bar) }
      :set_meter(BarMeter { bar, .. }) => last_to_fill[view.bars[bar].id] = step
      :insert_note(NewNote { at, pitch, ticks }) => {
        view.bars[at.bar].notes.insert(at.note, ModelNote { id, pitch, ticks })
        last_to_fill[next.bars[next.bar_holding(id)].id] = step
      }
      :delete_note(AtNote { at }) => { _ = view.bars[at.bar].notes.remove(at.note) }
      :set_length(NewLength { at, .. }) =>
        last_to_fill[next.bars[next.bar_holding(view.bars[at.bar].notes[at.note].id)].id] = step
      :split_bar(split) => {
        whole = view.uncut_id(split.at.bar) else panic("the split has applied")
        split_in(edit view.bars, split.at, split, id)
        for half in view.bars[split.at.bar..split.at.bar + 2] {
          view.cut_from[half.id] = whole
          last_to_fill[half.id] = step
        }
      }
      :set_pitch(_) | :add_slur(_) | :remove_slur(_) => {}
    }
  }

  for bar in next.bars {
    length = 4 * quarter * bar.meter.beats / bar.meter.unit
    needed = bar.notes.sum(note => note.ticks)
    if needed > length {
      fail StepRefusal {
        step: last_to_fill[bar.id],
        reason: :overflow(Overflow { length, needed }),
      }
    }
  }

  next
}

fn Model.after_step(self, seen: Model, action: Step) -> Model fails Refusal {
  var next = Model { ..self, step_id: @step_id + ids_per_step }
  loss = Loss { revision: @revision }
  match action {
    :insert_bar(BarMeter { bar, meter }) => {
      added = new_bar(next.step_id, meter)
      seen_ids = seen.bars.map(it => it.start)
      at = insert_id(edit next.bar_order, added.start, seen_ids, bar, @bars.map(it => it.start))
        else fail Refusal.no_such_bar
      next.bars.insert(at, added)
      next.note_orders[added.end] = []
    }
    :delete_bar(AtBar { bar }) => {
      gone = next.bars.remove(@find_bar(seen, bar))
      for id in @note_orders[gone.end] + [gone.id, gone.end] {
        next.lost.push((id, :bar_deleted(loss)))
      }
    }
    :set_meter(BarMeter { bar, meter }) => next.bars[@find_bar(seen, bar)].meter = meter
    :insert_note(NewNote { at, pitch, ticks }) => {
      bar = @bar_holding(seen.id_or_end(at) else fail Refusal.no_such_bar)
      seen_ids = seen.bars[at.bar].notes.map(it => it.id)
      ids = @bars[bar].notes.map(it => it.id)
      edit order = next.note_orders[@bars[bar].end]
      note = insert_id(edit order, @step_id + ids_per_step, seen_ids, at.note, ids)
        else fail Refusal.no_such_note
      next.bars[bar].notes.insert(note, ModelNote { id: next.step_id, pitch, ticks })
    }
    :delete_note(AtNote { at }) => {
      now = @find_note(seen, at)
      gone = next.bars[now.bar].notes.remove(now.note)
      next.lost.push((gone.id, :note_deleted(loss)))
    }
    :set_pitch(NewPitch { at, pitch }) => {
      now = @find_note(seen, at)
      next.bars[now.bar].notes[now.note].pitch = pitch
    }
    :set_length(NewLength { at, ticks }) => {
      now = @find_note(seen, at)
      next.bars[now.bar].notes[now.note].ticks = ticks
    }
    :split_bar(split) => {
      now = @find_note(seen, split.at)
      whole = @bars[now.bar]
      split_in(edit next.bars, now, split, @step_id + ids_per_step)
      next.lost.push((whole.id, :bar_split(loss)))

      place = @bar_order.find(whole.start) else panic("nothing leaves the order")
      next.bar_order.insert(place + 1, next.bars[now.bar + 1].start)
      order = @note_orders[whole.end]
      barline = order.find(whole.notes[now.note].id) else panic("nothing leaves the order")
      next.note_orders[next.bars[now.bar].end] = order[..barline]
      next.note_orders[whole.end] = order[barline..]
    }
    :add_slur(Slur { from, to }) => {
      ends = (@sounding_id(seen, from), @sounding_id(seen, to))
      if not @can_join(ends) { fail Refusal.slur_out_of_order }
      if @slurs.has(ends) { fail Refusal.slur_exists }
      next.slurs.push(ends)
    }
    :remove_slur(Slur { from, to }) => {
      index = @slurs.find_where(ends => seen.id_at(from) == ends.0 and seen.id_at(to) == ends.1)
      _ = next.slurs.remove(index else fail Refusal.no_such_slur)
    }
  }

  next.slurs = next.slurs.filter(ends => next.can_join(ends))
  next
}

// Returns why something that an edit needs has gone. An insertion can go before a deleted note.
fn Model.loss_of(self, seen: Model, action: Step) -> Refusal? {
  named = seen.ids_named_by(action)
  for (id, reason) in @lost {
    if action is :insert_note(_) and reason is :note_deleted(_) { continue }
    if named.has(id) { return reason }
  }

  none
}

// Returns the ids of the bars and notes that an edit can't do without.
fn Model.ids_named_by(self, action: Step) -> List<Int> {
  ids: List<Int?> = match action {
    :insert_bar(_) => []
    :delete_bar(AtBar { bar }) | :set_meter(BarMeter { bar, .. }) => [@uncut_id(bar)]
    :insert_note(NewNote { at, .. })
      | :delete_note(AtNote { at })
      | :set_pitch(NewPitch { at, .. })
      | :set_length(NewLength { at, .. }) => [@id_or_end(at)]
    :split_bar(Split { at, .. }) => [@id_or_end(at), @uncut_id(at.bar)]
    :add_slur(Slur { from, to }) | :remove_slur(Slur { from, to }) => [
      @id_or_end(from),
      @id_or_end(to),
    ]
  }

  ids.filter_map(id => id)
}

// An insertion goes directly before what its author put it before, deleted or not, or else at the
// very end. Returns its position among `ids`, which are the ones that haven't been deleted.
fn insert_id(edit order: List<Int>, new_id: Int, seen_ids: [Int], at: Size, ids: [Int]) -> Size? {
  if at > seen_ids.size { return none }
  index = match seen_ids.get(at) {
    some(neighbor) => order.find(neighbor) else panic("nothing leaves the order")
    none => order.size
  }

  order.insert(index, new_id)
  chosen = order[..index].count(id => ids.has(id))

  // That's after all that its author put it after, and before all the rest.
  expect not ids[chosen..].any(id => seen_ids[..at].has(id))
  expect not ids[..chosen].any(id => seen_ids[at..].has(id))
  chosen
}

fn Model.find_bar(self, seen: Model, bar: Size) -> Size fails Refusal {
  id = seen.bar_id(bar) else fail Refusal.no_such_bar
  @bars.find_where(it => it.id == id) else panic("the bar hasn't been deleted")
}

fn Model.find_note(self, seen: Model, at: Place) -> Place fails Refusal {
  if at.bar >= seen.bars.size { fail Refusal.no_such_bar }
  id = seen.id_at(at) else fail Refusal.no_such_note
  @place_of(id) else panic("the note hasn't been deleted")
}

fn Model.sounding_id(self, seen: Model, at: Place) -> Int fails Refusal {
  now = @find_note(seen, at)
  note = @bars[now.bar].notes[now.note]
  if note.pitch == "rest" { fail Refusal.slur_on_rest }
  note.id
}

fn Model.bar_id(self, bar: Size) -> Int? { @bars.get(bar)?.id }

fn Model.uncut_id(self, bar: Size) -> Int? { @bar_id(bar).map(id => @cut_from.get(id) else id) }

fn Model.id_at(self, at: Place) -> Int? { (try @bars.get(at.bar)).notes.get(at.note)?.id }

fn Model.id_or_end(self, at: Place) -> Int? { @id_at(at) else @bars.get(at.bar)?.end }

// Returns the bar that has that end, or that note, even if the note has been deleted.
fn Model.bar_holding(self, id: Int) -> Size {
  @bars.find_where(it => it.end == id or @note_orders[it.end].has(id))
    else panic("the bar hasn't been deleted")
}

fn Model.place_of(self, id: Int) -> Place? {
  for bar, contents in @bars {
    if contents.notes.find_where(it => it.id == id) is some(note) { return Place { bar, note } }
  }

  none
}

fn Model.can_join(self, ends: (Int, Int)) -> Bool {
  sounding = @bars.flat_map(bar => bar.notes.filter(it => it.pitch != "rest").map(it => it.id))
  sounding.find(ends.0) is some(from) and sounding.find(ends.1) is some(to) and from < to
}

fn Model.slur_of(self, ends: (Int, Int)) -> Slur {
  Slur {
    from: @place_of(ends.0) else panic("no note"),
    to: @place_of(ends.1) else panic("no note"),
  }
}

pub fn Model.matches(self, real: Score) -> Bool {
  notes = @bars.map(bar => bar.notes.map(it => Note { pitch: it.pitch, ticks: it.ticks }))
  real.staff.bars.map(bar => copy bar.notes) == notes
    and real.staff.bars.map(bar => bar.meter) == @bars.map(bar => bar.meter)
    and real.staff.slurs == @slurs.map(ends => @slur_of(ends))
}

// ## Random edits

// Returns a single edit or a correction, as often. Most of a correction's steps are possible after
// its earlier ones, so that many corrections apply.
pub fn random_mix(
  seen: Staff,
  edit rng: random.Rng,
  draw: fn(Staff, edit random.Rng) -> Step,
) -> Edit {
  if rng.below(2) == 0 { return Edit.of(draw(seen, edit rng)) }
  var view = copy seen, steps = List<Step>()
  count = 1 + rng.below(8)
  while steps.size < count {
    step = draw(view, edit rng)
    view.apply(step) catch reason {
      if reason is not :slur_exists and rng.below(10) > 0 { continue }  // That one is rare anyway.
    }

    steps.push(step)
  }

  :correction(Correction { steps: Steps(steps) })
}

// Returns an edit that usually makes sense in this score. Scores stay small, so that edits collide.
pub fn random_edit(seen: Staff, edit rng: random.Rng) -> Step {
  at = random_place(seen, edit rng)
  meter = Meter { beats: Beats(2 + rng.below(3)), unit: 4 }
  pitch =
    Pitch(if rng.below(6) == 0 { "rest" } else { "{Char(u8('A' + rng.below(7)))}{rng.below(10)}" })
  ticks = Ticks(quarter / 2 * (1 + rng.below(3)))
  slur = Slur { from: at, to: random_place(seen, edit rng) }
  match rng.below(20) {
    0 | 1 if seen.bars.size < 4 =>
      :insert_bar(BarMeter { bar: rng.below(seen.bars.size + 2), meter })
    2 => :delete_bar(AtBar { bar: at.bar })
    3 => :set_meter(BarMeter { bar: at.bar, meter })
    4 | 5 => :delete_note(AtNote { at })
    6 | 7 => :set_pitch(NewPitch { at, pitch })
    8 => :set_length(NewLength { at, ticks })
    9..=13 => :add_slur(slur)
    14 => :remove_slur(rng.choice(seen.slurs) else slur)
    else => :insert_note(NewNote { at, pitch, ticks })
  }
}

// Returns an insertion or a deletion, of a bar or else a note. These leave long runs of deleted
// neighbors.
pub fn random_churn(seen: Staff, edit rng: random.Rng) -> Step {
  at = random_place(seen, edit rng)
  meter = Meter { beats: Beats(32 + rng.below(33)), unit: 4 }
  match rng.below(24) {
    0 | 1 if seen.bars.size < 3 =>
      :insert_bar(BarMeter { bar: rng.below(seen.bars.size + 1), meter })
    2 => :delete_bar(AtBar { bar: at.bar })
    3..=14 => :delete_note(AtNote { at })
    else => :insert_note(NewNote { at, pitch: "C4", ticks: Ticks(1 + rng.below(quarter)) })
  }
}

pub fn random_edit_or_split(seen: Staff, edit rng: random.Rng) -> Step {
  if rng.below(6) > 0 { random_edit(seen, edit rng) } else { random_split(seen, edit rng, 1) }
}

pub fn random_churn_or_split(seen: Staff, edit rng: random.Rng) -> Step {
  if rng.below(6) > 0 { random_churn(seen, edit rng) } else { random_split(seen, edit rng, 32) }
}

// Once there are several bars, this deletes one instead, so that edits still collide.
fn random_split(seen: Staff, edit rng: random.Rng, min_beats: Int) -> Step {
  at = random_place(seen, edit rng)
  if seen.bars.size > 4 { return :delete_bar(AtBar { bar: at.bar }) }
  first = Meter { beats: Beats(min_beats + rng.below(8)), unit: 8 }
  second = Meter { beats: Beats(min_beats + rng.below(8)), unit: 8 }
  :split_bar(Split { at, first, second })
}

fn random_place(seen: Staff, edit rng: random.Rng) -> Place {
  if seen.bars.is_empty() or rng.below(20) == 0 {
    return Place { bar: rng.below(5), note: rng.below(5) }
  }

  bar = rng.below(seen.bars.size)
  Place { bar, note: rng.below(seen.bars[bar].notes.size + 1) }
}
