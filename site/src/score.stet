// What a job is judged by, and the stars that it earns.
import ./rules/earth { Earth, most_soil }
import ./rules/grid { columns, ticks_a_second }
import ./rules/layout { SiteNumber }
import ./rules/yard

// A job's time, and its gravel in tenths of a cubic meter. They're already rounded down, so what's
// compared is just what's shown.
pub data Figures { seconds: Size, tenths: Size }

// A unit of soil is a quarter of a liter.
const units_a_tenth = 400

pub fn Figures.new(ticks: Size, gravel: Size) -> Figures {
  claim result.seconds * 60 <= ticks < (result.seconds + 1) * 60
  claim result.tenths * 400 <= gravel < (result.tenths + 1) * 400

  Figures { seconds: ticks / ticks_a_second, tenths: gravel / units_a_tenth }
}

// The bank's dashed line runs down the west side of this column.
const first_column_beyond = yard.safe_line.to_int_clamped(0, columns)

// The units of gravel that lie on the ground beyond the dashed line.
pub fn gravel_laid(earth: Earth) -> Size {
  var laid = 0
  for k, cell in earth.cells {
    invariant 0 <= laid <= k * most_soil

    if k % columns >= first_column_beyond { laid += cell.soil.gravel }
  }

  laid
}

// Only a job's first win counts, and only if the foreman had no part in it.
pub type Credit = counts | aided | won_before

pub data Win { site: SiteNumber, figures: Figures, credit: Credit }

// A site has none set if the foreman can't win it.
pub type Targets = set(Figures) | unset

// The stars for a win that counts, or for a record.
pub fn stars(figures: Figures, targets: Targets) -> Int {
  claim 1 <= result <= 3
  claim match targets {
    :set(most) => (result == 3)
        == (figures.seconds <= most.seconds and figures.tenths <= most.tenths)
      and (result == 1) == (figures.seconds > most.seconds and figures.tenths > most.tenths)
    :unset => result == 3
  }

  :set(most) = targets else return 3
  1 + [figures.seconds <= most.seconds, figures.tenths <= most.tenths].count(is_met => is_met)
}
