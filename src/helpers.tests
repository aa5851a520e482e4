// Lets the tests write edits and scores in shorthand.
import ./edits { Correction, Edit, Step, Steps }
import ./score { Score }
import ./shorthand

pub fn step_of(line: Str) -> Step { shorthand.parse_step(line) else panic("that isn't an edit") }

// Square brackets hold a correction's steps, with semicolons between them.
pub fn edit_of(line: Str) -> Edit {
  inside = line.strip_prefix("[") else return Edit.of(step_of(line))
  :correction(Correction {
    steps: Steps(inside.trim_suffix("]").split(';').map(it => step_of(it))),
  })
}

pub fn score_of(lines: [Str]) -> Score {
  var built = Score.new()
  for line in lines {
    built.apply(edit_of(line)) catch _ { panic("the edit was refused") }
  }

  built
}

pub fn shown(given: Score) -> Text { shorthand.score_lines(given).join("; ") }
