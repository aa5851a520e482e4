// Why an edit was refused.
import json { Json }

pub type Refusal = no_such_bar | too_many_bars

pub Refusal is Json

pub fn Refusal.explain(self) -> Text {
  match self {
    :no_such_bar => "there's no such bar"
    :too_many_bars => "the score has as many bars as it may"
  }
}
