// How bright a case's own lights are, and how bright they were before the plan.
import ./days { Span }
import ./gallery { Lux }

pub data EarlierLux { dates: Span, lux: Lux }

// The brightness on this day of a case that's at `lux` except on the earlier dates.
pub spec fn lux_on(earlier: [EarlierLux], lux: Lux, day: Int) -> Lux {
  earlier.first_where(entry => entry.dates.first <= day <= entry.dates.last)?.lux else lux
}
