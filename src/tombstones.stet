// A deleted bar or note leaves a tombstone, which keeps its place in the order, unseen. Only the
// server knows of them. It just counts how many are in each gap, so a long run of them costs no
// more than one.
import bytes { Bytes }
import ./edits { AtBar, AtNote, BarMeter, NewNote, Split, Step }

// A step, and how many tombstones directly follow the bar or note that it inserts or deletes. An
// insertion starts with none, since it's directly before something that its author saw.
pub data PlacedStep { action: Step, trailing_tombstones: Size = 0 }

// How many tombstones are in the gap before each bar or note, and then in the gap at the end.
type Counts = List<Size>

const group_count = 32

// Each edit makes a copy of this, which shares the parts that the edit leaves alone.
pub type Tombstones {
  bars: Frozen<Counts> = Frozen.of([0]),
  bar_ids: Frozen<List<Size>> = Frozen.of([]),  // by position
  next_id: Size = 0,

  // The counts within each bar, by its id. They're in groups, since copying a list with an item for
  // each bar would double the time that an edit takes in a long score.
  notes: List<Frozen<Map<Size, Counts>>> = List.filled(group_count, Frozen.of(Map<Size, Counts>())),
}

Tombstones is Bytes

pub fn Tombstones.new() -> Tombstones { Tombstones {} }

// Call this with each step that the score has accepted. Returns it with its `trailing_tombstones`,
// which for a deletion is only known here.
pub fn Tombstones.apply(edit self, applied: PlacedStep) -> PlacedStep {
  var trailing_tombstones = applied.trailing_tombstones
  match applied.action {
    :insert_bar(BarMeter { bar, .. }) => {
      @bars.edit_value(gaps => split_gap(edit gaps, bar, trailing_tombstones))
      @add_bar(bar, [0])
    }
    :split_bar(Split { at, .. }) => {
      // Nothing deleted is between the two bars, or between the new barline and its note.
      @bars.edit_value(gaps => gaps.insert(at.bar + 1, 0))
      var second_half: Counts = [0]
      @edit_notes(at.bar, gaps => second_half.append(gaps.split_off(at.note + 1)))
      @add_bar(at.bar + 1, second_half)
    }
    :delete_bar(AtBar { bar }) => {
      @bars.edit_value(gaps => { trailing_tombstones = join_gaps(edit gaps, bar) })
      id = @bar_ids.value[bar]
      @bar_ids.edit_value(ids => { _ = ids.remove(bar) })
      @notes[id % group_count].edit_value(group => { _ = group.swap_remove(id) })
    }
    :insert_note(NewNote { at, .. }) =>
      @edit_notes(at.bar, gaps => split_gap(edit gaps, at.note, trailing_tombstones))
    :delete_note(AtNote { at }) =>
      @edit_notes(at.bar, gaps => { trailing_tombstones = join_gaps(edit gaps, at.note) })
    :set_meter(_) | :set_pitch(_) | :set_length(_) | :add_slur(_) | :remove_slur(_) => {}
  }

  PlacedStep { ..applied, trailing_tombstones }
}

// Frees the counts, and then makes them again side by side in memory. `Cache.packed` says why.
pub fn Tombstones.pack(edit self) {
  encoded = bytes.encode(self)
  self = Tombstones.new()
  self = bytes.try_decode<Tombstones>(encoded) else panic("what was written reads back")
  for edit group in @notes {
    group.edit_value(counts => {
      for _, edit gaps in counts { gaps.shrink_to_fit() }
    })
  }
}

fn Tombstones.add_bar(edit self, bar: Size, gaps: Counts) {
  id = @next_id
  @next_id += 1
  @bar_ids.edit_value(ids => ids.insert(bar, id))
  @notes[id % group_count].edit_value(group => { group[id] = gaps })
}

fn Tombstones.edit_notes(edit self, bar: Size, change: nonblocking fn(edit Counts)) {
  id = @bar_ids.value[bar]
  @notes[id % group_count].edit_value(group => {
    edit gaps = group.get(id) else panic("each bar has its counts")
    change(edit gaps)
    gaps.shrink_to_fit()  // `Cache.packed` says why.
  })
}

fn split_gap(edit gaps: Counts, inserted: Size, trailing_tombstones: Size) {
  gaps[inserted] -= trailing_tombstones
  gaps.insert(inserted + 1, trailing_tombstones)
}

// Returns how many were in the second gap.
fn join_gaps(edit gaps: Counts, deleted: Size) -> Size {
  trailing_tombstones = gaps.remove(deleted + 1)
  gaps[deleted] += 1 + trailing_tombstones
  trailing_tombstones
}
