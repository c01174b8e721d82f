// A chart of the observing year, with a column for each night, from noon at the top to noon below.
import ../rules/calendar { Minute, Span, Year, minutes_a_day, noon_before }
import ../rules/instrument
import ../rules/passes { peaks }
import ../rules/sky { Direction }
import ./points { Point }

pub const height = 290.0
pub const left = 44.0

pub data Nights { year: Year, width: F64 }
pub data Block { x: F64, y: F64, height: F64 }

pub fn Nights.right(self) -> F64 { @width - 8.0 }

// The year begins at midnight, so its first night began the day before.
fn Nights.first_noon(self) -> Minute { noon_before(calendar.whole_year(@year).from) }
fn Nights.count(self) -> Int { calendar.whole_year(@year).minutes() / minutes_a_day + 1 }

pub fn Nights.column_width(self) -> F64 { (@right() - left) / F64(@count()) }

pub fn Nights.x(self, minute: Minute) -> F64 {
  (left + F64((minute - @first_noon()).floor_div(minutes_a_day)) * @column_width()).round_to(2)
}

pub fn y(minutes_after_noon: Int) -> F64 { (24.0 + F64(minutes_after_noon) / 6.0).round_to(1) }

// A span that runs past noon goes on at the top of the next column.
pub fn Nights.blocks(self, span: Span) -> List<Block> {
  var found = List<Block>(), noon = noon_before(span.from)
  while noon < span.to {
    part = span.overlap(Span { from: noon, to: noon + minutes_a_day })
    found.push(Block {
      x: @x(noon),
      y: y(part.from - noon),
      height: (F64(part.minutes()) / 6.0).round_to(1),
    })

    noon += minutes_a_day
  }

  found
}

// The outline of the time when the Sun is below this elevation: the dusks, and then the dawns.
pub fn Nights.darkness(self, sun_below: F64) -> List<Point> {
  var dusks = List<Point>(), dawns = List<Point>()
  for day in 0..=@count() {
    noon = @first_noon() + day * minutes_a_day
    night = sky.night_after(noon, sun_below)
    dusks.push(Point { x: @x(noon), y: y(night.from - noon) })
    dawns.push(Point { x: @x(noon), y: y(night.to - noon) })
  }

  dusks + dawns.reversed()
}

// An SVG path over all the times in the period at which a source is above the limit.
pub fn Nights.time_up(self, source: Direction, period: Span) -> Text {
  passes =
    peaks(source, period).map(peak => source.pass(peak, instrument.elevation_limit).overlap(period))
  across = @column_width().to_fixed(2)
  passes
    .filter(pass => pass.minutes() > 0)
    .flat_map(pass => @blocks(pass))
    .map(block => "M{block.x},{block.y}h{across}v{block.height}h-{across}z")
    .join("")
}
