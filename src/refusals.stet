// Why an edit was refused.
import json { Json }
import ./edits { Step }
import ./notation { length_text }

pub type Refusal =
  | overflow(Overflow)
  | bar_deleted(Loss)
  | note_deleted(Loss)
  | bar_split(Loss)  // `delete_bar`, `set_meter` and `split_bar` need their bar whole.
  | id_reused
  | no_such_revision
  | no_such_bar
  | no_such_note
  | no_such_slur
  | slur_exists
  | slur_on_rest
  | slur_out_of_order
  | too_many_bars
  | too_many_notes
  | too_many_slurs

pub Refusal is Json { tag = :member("code") }

// The bar's length, and what its notes would have added up to, in ticks.
pub data Overflow is Json { length: Size, needed: Size }

// When a note or a bar went. A bar that's split has gone too, since neither half is that bar.
pub data Loss is Json { revision: Size }

// Why a correction was refused, and at which of its steps, counted from 0.
pub data StepRefusal { step: Size, reason: Refusal }

// Returns the reason for losing a bar or a note to that step, which deleted or split it.
pub fn Refusal.lost_to(applied: Step, revision: Size) -> Refusal {
  loss = Loss { revision }
  match applied {
    :delete_bar(_) => :bar_deleted(loss)
    :split_bar(_) => :bar_split(loss)
    else => :note_deleted(loss)
  }
}

pub fn Refusal.explain(self) -> Text {
  match self {
    :overflow(Overflow { length, needed }) =>
      "the bar would overflow by {length_text(needed - length)} of a whole note"
    :bar_deleted(Loss { revision }) => "the bar was deleted in revision {revision}"
    :note_deleted(Loss { revision }) => "the note was deleted in revision {revision}"
    :bar_split(Loss { revision }) => "the bar was split in revision {revision}"
    :id_reused => "you've used that id for a different edit"
    :no_such_revision => "there's no such revision"
    :no_such_bar => "there's no such bar"
    :no_such_note => "there's no such note"
    :no_such_slur => "no slur joins those notes"
    :slur_exists => "a slur already joins those notes"
    :slur_on_rest => "a slur can't begin or end on a rest"
    :slur_out_of_order => "a slur has to join a note to a later one"
    :too_many_bars => "the score has as many bars as it may"
    :too_many_notes => "the bar has as many notes as it may"
    :too_many_slurs => "the score has as many slurs as it may"
  }
}
