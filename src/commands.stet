// Reads the test client's commands, and works out which edits they ask for. It knows nothing of the
// server.
import ./edits { Correction, Edit, Step, Steps, max_steps }
import ./protocol { Revision }
import ./shorthand
import ./staff { max_bars }

// What the client has to do for a line.
pub type Action = submit(NewEdit) | resend | show | offline | sync | wait_for(Revision)

pub data NewEdit { base: Revision, action: Edit }

type Command = step(Step) | begin | end | cancel | other(Action)

// What happens to the next step. A line that's rejected may have been meant as `begin`, so steps
// are dropped from then until `end` or `cancel`.
type Mode =
  | sending                     // It's an edit by itself.
  | collecting(OpenCorrection)  // It joins the steps since `begin`.
  | dropping
  | dropping_correction  // The mistake came after `begin`, so the earlier steps have gone too.

data OpenCorrection { base: Revision, steps: List<Step> = [] }

pub type CommandReader { mode: Mode = :sending, pub readonly is_understood: Bool = true }

pub fn CommandReader.new() -> CommandReader { CommandReader {} }

// Returns none if there's nothing to do. `seen` is the client's latest revision.
pub fn CommandReader.read(edit self, line: Str, seen: Revision) -> Action? {
  if line.is_blank() { return none }
  match parse_command(line) {
    some(:step(step)) => return @add_step(step, seen)
    some(:begin) => @begin(seen)
    some(:end) if @mode is not :sending => return @end()
    some(:cancel) if @mode is not :sending => @mode = :sending
    some(:other(action)) => return action
    some(:end | :cancel) | none => @reject("that isn't a command: {line}")
  }

  none
}

// Call this at the end of the input.
pub fn CommandReader.finish(edit self) {
  if @mode is :collecting(_) | :dropping_correction {
    Log.line("the correction has no end, so none of it was sent")
    @is_understood = false
  }
}

fn parse_command(line: Str) -> Command? {
  match line.words().list() {
    ["begin"] => :begin
    ["end"] => :end
    ["cancel"] => :cancel
    ["resend"] => :other(:resend)
    ["show"] => :other(:show)
    ["offline"] => :other(:offline)
    ["sync"] => :other(:sync)
    ["wait", revision] => :other(:wait_for(try shorthand.parse_number(revision)))
    else => {
      step = try shorthand.parse_step(line)
      if step.largest_position() <= max_bars { :step(step) } else { none }
    }
  }
}

fn CommandReader.add_step(edit self, step: Step, seen: Revision) -> Action? {
  match edit @mode {
    :sending => return :submit(NewEdit { base: seen, action: Edit.of(step) })
    :collecting(open) if open.steps.size < max_steps => open.steps.push(step)
    :collecting(_) => @reject("a correction may have only {max_steps} steps")
    :dropping | :dropping_correction => {}
  }

  none
}

fn CommandReader.begin(edit self, seen: Revision) {
  match @mode {
    :sending => @mode = :collecting(OpenCorrection { base: seen })
    :collecting(_) | :dropping_correction => @reject("a correction has already begun")
    :dropping => @reject("a correction can't begin yet")
  }
}

fn CommandReader.end(edit self) -> Action? {
  match replace(edit @mode, :sending) {
    :collecting(OpenCorrection { base, steps }) if not steps.is_empty() =>
      return :submit(NewEdit { base, action: :correction(Correction { steps: Steps(steps) }) })
    :dropping_correction => Log.line("the correction had a mistake, so none of it was sent")
    :sending | :collecting(_) | :dropping => {}
  }

  none
}

fn CommandReader.reject(edit self, why: LogLine) {
  Log.line(why)
  Log.line("dropping edits until `end` or `cancel`, so type one of those to go on")
  @is_understood = false
  @mode = match @mode {
    :sending | :dropping => :dropping
    :collecting(_) | :dropping_correction => :dropping_correction
  }
}
