// A client's copy of the score. It changes only as the server says, and never by the client's own
// unconfirmed edits, so there's nothing to undo when one is transformed or refused.
import ./bars { Bar }
import ./edits { Slur }
import ./protocol { BarContents, Change, Version }
import ./score { Score, after_edit }
import ./staff { Staff }

pub type Replica { pub readonly version: Version, pub readonly score: Score }

// The server sent something that doesn't follow from what it had sent before.
pub data OutOfStep {}

pub OutOfStep is Shown {
  fn text(self) -> LogLine { "the server's messages don't fit this copy of the score" }
}

pub fn Replica.new(version: Version, contents: [BarContents], slurs: [Slur]) -> Replica
    fails OutOfStep {
  // **A snapshot gives the score that was sent.**
  claim every sent: Score {
    if contents == sent.staff.bars.map(bar => BarContents.of(bar.value))
        and slurs == sent.staff.slurs {
      succeeds and result.score == sent and result.version == version
    }
  }

  built = Score.of(
    Staff.of(contents.map(bar => Frozen.of(Bar(bar.meter, bar.notes))), slurs)
  ) catch _ {
    fail OutOfStep {}
  }

  Replica { version, score: built }
}

pub fn Replica.apply(edit self, change: Change) fails OutOfStep {
  // It takes the next revision and no other, and edits the score just as the server does.
  claim if change.revision == old @version.revision + 1
      and after_edit(old @score.staff, change.action) is some(next) {
    succeeds
      and @score.staff == next
      and @version == Version { revision: change.revision, digest: change.digest }
  } else {
    fails and identical(self, old self)
  }

  if change.revision != @version.revision + 1 { fail OutOfStep {} }
  @score.apply(change.action) catch _ { fail OutOfStep {} }
  @version = Version { revision: change.revision, digest: change.digest }
}
