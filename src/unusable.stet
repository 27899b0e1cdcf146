// Why a stake can't be used for a period, and the words that the reports give for it.

import time
import ./method { max_outside }
import ./units { Depth, Elevation, Metres, elevation_text }

pub type Unusable =
  | outside_bands(Elevation)
  | not_read_near(time.Date)
  | nothing_measured
  | not_read_before_redrill(time.Date)
  | redrill_rejected(from: time.Date, to: time.Date)
  | snow_changed(before: Depth, after: Depth, redrill: time.Date)
  | ice_rose(rise: Metres, from: time.Date, to: time.Date)
  | ice_dropped(drop: Metres, from: time.Date, to: time.Date)

pub Unusable is Shown {
  fn text(self) -> Text {
    match self {
      :outside_bands(elevation) => "its elevation, {elevation_text(elevation)} m, "
        + "is more than {elevation_text(max_outside)} m outside the bands"
      :not_read_near(date) => "it wasn't read on or near {date}"
      :nothing_measured => "it has no two visits to compare in this period"
      :not_read_before_redrill(date) => "it wasn't read just before its redrill on {date}"
      :redrill_rejected(from, to) =>
        "it was redrilled between {from} and {to}, and the marked row is rejected"
      :snow_changed(before, after, date) =>
        "its snow changed from {before} m to {after} m at its redrill on {date}"
      :ice_rose(rise, from, to) =>
        "its ice rose {rise} m from {from} to {to}, which suggests an unmarked redrill"
      :ice_dropped(drop, from, to) =>
        "its ice dropped {drop} m from {from} to {to}, which suggests a mistyped length"
    }
  }
}
