// A score, and what each edit does to it.
import ./edits { AtBar, BarMeter, Edit }
import ./notation { Meter }
import ./refusals { Refusal }

pub const max_bars = 10_000

pub data Bar { meter: Meter }

// The server copies the score for each edit, and the copies share their bars.
pub type Score { pub readonly bars: List<Frozen<Bar>> = [] }

pub Score is Equal

pub fn Score.new() -> Score { Score {} }

// An edit that's refused changes nothing.
pub fn Score.apply(edit self, action: Edit) fails Refusal {
  match action {
    :insert_bar(BarMeter { bar, meter }) => {
      if bar > @bars.size { fail Refusal.no_such_bar }
      if @bars.size >= max_bars { fail Refusal.too_many_bars }
      @bars.insert(bar, Frozen.of(Bar { meter }))
    }
    :delete_bar(AtBar { bar }) => {
      if bar >= @bars.size { fail Refusal.no_such_bar }
      _ = @bars.remove(bar)
    }
    :set_meter(BarMeter { bar, meter }) => {
      if bar >= @bars.size { fail Refusal.no_such_bar }
      @bars[bar] = Frozen.of(Bar { meter })
    }
  }
}
