import ./garden { Plant }
import ./notation
import ./week
import ./weather { Sky }

fn plot_of(plants: [Plant]) -> Plot {
  var plot = Plot { coins: 0 }
  for at, plant in plants { plot.beds[at].plant = plant }
  plot
}

fn pumpkin(pounds: Size) -> Plant { Plant { crop: :pumpkin, age: 12, worth: pounds } }

test "only the heaviest pumpkin and the ripe crops count" {
  ripe = Plant { crop: :tomato, age: 3, worth: 12 }
  plot = plot_of([pumpkin(20), pumpkin(30), ripe, Plant { ..ripe, age: 2 }])
  expect judge([plot, plot_of([pumpkin(31)])]).map(entry => entry.score()) == [30 + 12, 31 + 10]
}

test "a rosette takes 45 pounds, and a tie is shared" {
  entries = judge([44, 45, 45].map(pounds => plot_of([pumpkin(pounds)])))
  expect entries.map(entry => (entry.plot, entry.score(), entry.place(entries)))
    == [(1, 80, 1), (2, 80, 1), (0, 44, 3)]
}

test "with no pumpkins, nobody is best in show" {
  expect judge([Plot {}, Plot {}]).all(entry => not entry.is_best_in_show)
}

// Ann tends a pumpkin by Bob's fence all season, and resows her flowers when they fade.
fn anns_entry(bobs_job: Str) -> Entry? {
  var plots = [Plot {}, Plot {}]
  for number in 1..=season_weeks {
    texts: [Str; 2] = match number {
      1 => ["sow pumpkin c2, sow flowers b2", bobs_job]
      7 => ["sow flowers b2", bobs_job]
      else => ["rest", "rest"]
    }

    filed = texts.map(text => some(notation.read_plan(text, [])))
    for plot, report in week.resolve(plots, filed, Sky { weather: :fair }) {
      plots[plot] = report.plot()
    }
  }

  judge(plots).first_where(entry => entry.plot == 0)
}

test "a neighbor's flowers make the difference between a rosette and none" {
  expect anns_entry("rest")?.pounds == 34
  expect anns_entry("sow flowers a2") is some(entry) and entry.pounds == 54 and entry.has_rosette()
}
