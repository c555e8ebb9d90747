// The colors and marks that stand for loads and corrections.
import extra/tui { Style }
import ./limits { CrowdedLoad }

pub const plain = Style {}
pub const muted = Style { dim: true }
pub const strong = Style { bold: true }
pub const warning = Style { color: :yellow, bold: true }
pub const changed = Style { color: :cyan, bold: true }
pub const cursor = Style { reverse: true, bold: true }
pub const excluded = Style { color: :numbered(245), background: :numbered(236), italic: true }

// A color, and the lowest value that gets it.
pub data Band { from: Int, style: Style }

fn fill(background: u8, text: u8) -> Style {
  Style { color: :numbered(text), background: :numbered(background) }
}

// Five even steps from dark blue up to yellow, and then red for a crowded bus.
pub fn load_bands(crowded: CrowdedLoad) -> List<Band> {
  shades = [fill(17, 250), fill(24, 254), fill(30, 231), fill(71, 16), fill(185, 16)]
  var bands = List<Band>()
  for step, style in shades {
    from = crowded.mul_div(step, shades.size, :up) else panic("it's less than `crowded`")

    // A very low limit leaves some steps with no loads of their own.
    if from < crowded and bands.all(band => band.from < from) { bands.push(Band { from, style }) }
  }

  bands.push(Band { from: crowded, style: Style { ..fill(160, 231), bold: true } })
  bands
}

// Percentages, in purples so that they can't be taken for loads.
pub fn correction_bands() -> List<Band> {
  [
    Band { from: 0, style: fill(234, 244) },
    Band { from: 1, style: fill(53, 252) },
    Band { from: 5, style: fill(90, 231) },
    Band { from: 10, style: fill(127, 231) },
    Band { from: 25, style: fill(170, 16) },
    Band { from: 50, style: fill(219, 16) },
  ]
}

pub fn style_for(bands: [Band], value: Size) -> Style {
  (bands.last_where(band => band.from <= value) else panic("the first band is from 0")).style
}

// A bar that's as high as the share of a load that rests on corrections, to the nearest eighth.
// Any share at all shows.
pub fn gauge(percent: Size) -> Str {
  require percent <= 100

  bars = [" ", "▁", "▂", "▃", "▄", "▅", "▆", "▇", "█"]
  if percent == 0 { bars[0] } else { bars[max((percent * 8 + 50) / 100, 1)] }
}

test "only a crowded load is red" (crowded: CrowdedLoad) {
  bands = load_bands(crowded)
  expect style_for(bands, 0).background == :numbered(17)
  if Size.of(crowded) is some(limit) {
    expect style_for(bands, limit).background == :numbered(160)
    expect style_for(bands, limit - 1).background != :numbered(160)
  }
}

expect [0, 1, 50, 100].map(percent => gauge(Size(percent))) == [" ", "▁", "▄", "█"]
