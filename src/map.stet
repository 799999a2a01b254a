// Draws the allotments, with the shade and pollen that today's plants would give.
import colors { ColorSupport }
import unicode
import extra/tui { Color, Run, Style }
import ./garden { Bed, Column, Crop, Plot, Spot, Surroundings, Weeds }
import ./growth

// Three plots and their fences fill 80 columns.
const plots_per_band = 3
const bed_width = 7
const plot_width = 3 * bed_width + 2
const fence = "╫"

const key = "RIPE  12 worth  * pollen  ░ shade  v weeds  vv choking  vvv seeding\n"

table crop_color(crop: Crop) -> Color {
  :lettuce => :green
  :beans   => :cyan
  :tomato  => :red
  :pumpkin => :numbered(208)
  :flowers => :magenta
}

type Canvas { palette: ColorSupport, text: Text = "", line: List<Run> = [] }

fn Canvas.put(edit self, text: Str, style: Style = Style {}) { @line.push(Run { text, style }) }

fn Canvas.end_line(edit self) {
  @text.add(tui.format_runs(@line, @palette) + "\n")
  @line.clear()
}

// A bed takes three lines: its plant, that plant's worth and pollen, and the ground.
type Layer = plant | worth | ground

fn Canvas.put_plant(edit self, bed: Bed) {
  plant = bed.plant else return @put("".pad_end(bed_width))
  name = if plant.is_ripe() { plant.crop.name.upper_ascii() } else { Text(plant.crop.name) }
  @put(name.pad_end(bed_width), Style { color: crop_color(plant.crop), bold: plant.is_ripe() })
}

fn worth_text(bed: Bed) -> Text {
  plant = bed.plant else return ""
  match plant.crop {
    :flowers => "{growth.blooms_left(plant)}wk"
    :pumpkin => "{plant.worth}lb"
    :lettuce | :beans | :tomato => "{plant.worth}"
  }
}

fn Canvas.put_bed(edit self, around: Surroundings, spot: Spot, layer: Layer) {
  bed = around.own.bed(spot)
  match layer {
    :plant => @put_plant(bed)
    :worth => {
      pollen = around.reach(:pollen, spot)
      stars = "*".repeat(growth.pollen_bonus(pollen.own, pollen.neighbor))
      @put(worth_text(bed).pad_end(bed_width - stars.size))
      @put(stars, Style { color: :yellow })
    }
    :ground => {
      soil = if around.reach(:shade, spot).is_felt() { "░" } else { "." }
      @put("v".repeat(Int(bed.weeds)), Style { color: :green, bold: true })
      @put(soil.repeat(bed_width - Int(bed.weeds)), Style { dim: true })
    }
  }
}

fn title(name: Str, plot: Plot) -> Text {
  purse = ", {plot.coins.with_noun("coin", "coins")}"
  unicode.pad_end(unicode.truncate(name, plot_width - purse.size) + purse, plot_width)
}

// Draws the plots in `first..end` side by side.
fn Canvas.put_band(edit self, plots: [Plot], names: [Text], first: Size, end: Size) {
  var titles = ""
  for plot in first..end { titles.add("   " + title(names[plot], plots[plot])) }
  @put(titles.trim_end(), Style { bold: true })
  @end_line()
  @put(" " + "{fence}════a═══════b═══════c════".repeat(end - first) + fence)
  @end_line()

  for row in 1..=3 {
    for layer in Layer.all {
      @put(if layer == :worth { "{row}{fence}" } else { " {fence}" })
      for plot in first..end {
        around = garden.surroundings(plots, plot)
        for spot in Spot.all.filter(spot => spot.row == row) {
          @put(" ")
          @put_bed(around, spot, layer)
        }

        @put(" {fence}")
      }

      @end_line()
    }
  }

  west = names[garden.west_of(first, plots.size)]
  east = names[garden.east_of(end - 1, plots.size)]
  half = (plot_width + 3) * (end - first) / 2
  @put(" " + unicode.pad_end(unicode.truncate("← {west}", half), half + 1))
  @put(unicode.pad_start("{unicode.truncate(east, half - 2)} →", half))
  @end_line()
}

pub fn draw(plots: [Plot], names: [Text], palette: ColorSupport) -> Text {
  var canvas = Canvas { palette }
  for first in 0..plots.size by plots_per_band {
    canvas.put_band(plots, names, first, min(first + plots_per_band, plots.size))
  }

  canvas.text + key
}
