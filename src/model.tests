// Makes up a glacier whose true gains and losses are known, writes the field book that its visitors
// would have kept, and expects the command to find the truth from that. The model tracks the mass
// itself, adds up the glacier in thin slices, and calls none of the program's code but main.
import csv
import server/scenarios { run_command }
import ./main

// Elevations are counted in slices of 10 m. With so few, stakes and bands' edges often coincide.
type Level = Int where 0 <= it <= 12
type Centimetres = Int where 0 <= it <= 300
type SnowDensity = Int where 100 <= it <= 600
type BandHeight = Int where 1 <= it <= 5
type Hectares = Int where 1 <= it <= 500

// A month at one stake.
data Month {
  ice_melt: Centimetres,
  snow: Centimetres,  // what lies there at the month's end
  density: SnowDensity,
  visit: Visit,
}

type Visit = missed | seen | redrilled(Centimetres)

data Site { slice: Level, months: [Month; 5] }
data Strip { height: BandHeight, area: Hectares }

// A stake that was usable from the first month to the last, and the water that it really gained.
data Truth { slice: Int, gain: F64 }

fn metres(centimetres: Int) -> Text { (F64(centimetres) / 100.0).to_fixed(2) }

// Adds a site's rows to the field book. Returns none if its first or last visit was missed.
fn visit_site(name: Int, site: Site, edit book: List<Text>) -> Truth? {
  var ice = 0, stake_top = 100, masses = List<F64>()
  for at, month in site.months {
    ice -= month.ice_melt
    masses.push(F64(ice * 900 + month.snow * month.density) / 100_000.0)

    stake_and_date = "{name},2025-0{at + 1}-15"
    snow = "{metres(month.snow)},{month.density}"
    if month.visit is :missed { continue }
    book.push("{stake_and_date},{metres(stake_top - ice - month.snow)},{snow},")

    if month.visit is :redrilled(exposed) {
      stake_top = ice + month.snow + exposed
      book.push("{stake_and_date},{metres(exposed)},{snow},yes")
    }
  }

  if site.months[0].visit is :missed or site.months[4].visit is :missed { return none }
  Truth { slice: site.slice, gain: masses[4] - masses[0] }
}

fn gain_at_stakes(truths: [Truth], slice: Int) -> F64 {
  here = truths.filter(truth => truth.slice == slice)
  here.sum(truth => truth.gain) / F64(here.size)
}

// The gain in the slice that starts at `slice`, and whether it lacks a stake on one side.
fn gain_in_slice(truths: [Truth], slice: Int) -> (F64, Bool) {
  levels = truths.map(truth => truth.slice)
  below = levels.filter(level => level <= slice).max()
  above = levels.filter(level => level > slice).min()
  if below is some(low) and above is some(high) {
    share = (F64(slice - low) + 0.5) / F64(high - low)
    return (
      gain_at_stakes(truths, low) * (1.0 - share) + gain_at_stakes(truths, high) * share,
      false,
    )
  }

  nearest = below else above else panic("there's a stake")
  (gain_at_stakes(truths, nearest), true)
}

data Printed { balance_m_we: F64, extrapolated_km2: F64, flag: Text }
Printed is csv.Csv

// The program rounds to a millionth four times on the way to the total, by at most a half each
// time.
fn is_close(printed: F64, exact: F64) -> Bool { (printed - exact).abs() < 0.000_002_1 }

test "the command recovers a made-up glacier's true balance" (
  sites: [Site; 5],
  strips: [Strip; 4],
  is_newest_first: Bool,
) with scenarios {
  var stake_file = "stake,elevation_m\n", book = List<Text>(), truths = List<Truth>()
  for name, site in sites {
    stake_file.add("{name},{site.slice * 10}\n")
    if visit_site(name, site, edit book) is some(truth) { truths.push(truth) }
  }

  if is_newest_first { book.reverse() }
  reading_file = "stake,date,exposed_m,snow_depth_m,snow_density_kg_m3,redrilled\n{book.join("\n")}"

  var band_file = "bottom_m,top_m,area_km2\n", edges: List<Int> = [0]
  for at, strip in strips {
    edges.push(edges[at] + strip.height)
    band_file.add("{edges[at] * 10},{edges[at + 1] * 10},{F64(strip.area) / 100.0}\n")
  }

  files: [(Str, [u8])] = [("s", stake_file), ("r", reading_file), ("b", band_file)]
  scenarios.run(main.main, autostart: false, files: files, () => {
    outcome =
      run_command("--stakes s --readings r --bands b --from 2025-01-15 --to 2025-05-15 --csv")
    if truths.is_empty() {
      expect outcome.exit_code == 1 and outcome.stdout == ""
      return
    }

    expect outcome.exit_code == 0
    expect outcome.stderr.count("is left out") == sites.size - truths.size
    rows = csv.decode<Printed>(outcome.stdout, ',')
    expect rows.size == strips.size + 1

    var water = 0.0, area = 0.0, extrapolated = 0.0
    for at, strip in strips {
      slices = List.filled_by(strip.height, up => gain_in_slice(truths, edges[at] + up))
      gain = slices.sum(slice => slice.0) / F64(strip.height)
      outside = slices.count(slice => slice.1)
      expect is_close(rows[at].balance_m_we, gain)
      expect rows[at].flag.is_empty() == (outside == 0)

      square_kilometres = F64(strip.area) / 100.0
      water += gain * square_kilometres
      area += square_kilometres
      extrapolated += square_kilometres * F64(outside) / F64(strip.height)
    }

    expect is_close(rows[strips.size].balance_m_we, water / area)
    expect is_close(rows[strips.size].extrapolated_km2, extrapolated)
  })
}
