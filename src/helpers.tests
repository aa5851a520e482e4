// Lets the tests write edits and scores in shorthand.
import ./edits { Step }
import ./score { Score }
import ./shorthand

pub fn edit_of(line: Str) -> Step { shorthand.parse_step(line) else panic("that isn't an edit") }

pub fn score_of(lines: [Str]) -> Score {
  var built = Score.new()
  for line in lines {
    built.apply(edit_of(line)) catch _ { panic("the edit was refused") }
  }

  built
}

pub fn shown(given: Score) -> Text { shorthand.score_lines(given).join("; ") }
