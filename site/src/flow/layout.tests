import ../sample/wherry { wherry_docs }
import ../analysis/attempts { attempts_in }
import ../analysis/helpers { stays, visits }
import ../analysis/searches { Search }
import ../analysis/settings { Settings }
import ../sample/month { made_up_log }
import ./routes { busiest_pages, routes_of }

fn diagram(log: [Search]) -> Diagram {
  attempts = attempts_in(log, wherry_docs, Settings {})
  diagram_of(routes_of(attempts, 1, none, busiest_pages(attempts, wherry_docs)))
}

fn is_close(a: F64, b: F64) -> Bool { (a - b).abs() < 0.001 }

test "no attempts make an empty diagram" {
  expect diagram([]) == Diagram { bars: [], ribbons: [], height: 0.0 }
}

test "related phrases are together, and those without a page are last" {
  log = visits([1, 2, 3, 4, 5], ["terraform"])
    + visits([6, 7, 8], ["ssl", "https", "certificate"], clicks: stays(:certificates))
    + visits([9, 10], ["cron", "schedule"], clicks: stays(:schedules))
    + visits([11], ["https", "certificate"], clicks: stays(:certificates))
  expect diagram(log).bars.map(bar => "{bar.column} {bar.stop.label(wherry_docs)} {bar.count}") == [
    "0 ssl 3", "0 https 1", "0 cron 2", "0 terraform 5",
    "1 https 3", "1 certificate 1", "1 schedule 2",
    "2 certificate 3",
    "3 Certificates 4", "3 Scheduled jobs 2", "3 Opened nothing 5",
  ]
}

test "labels don't overlap, and each bar is filled exactly by its own ribbons" {
  drawn = diagram(made_up_log(1))
  for i, bar in drawn.bars {
    label_top = bar.top + (bar.height - bar.room()) / 2.0
    expect label_top >= 0.0 and label_top + bar.room() <= drawn.height
    if drawn.bars.get(i + 1) is some(next) and next.column == bar.column {
      expect label_top + bar.room() <= next.top + (next.height - next.room()) / 2.0
    }

    var through = drawn.ribbons.filter(ribbon => ribbon.route.stops[bar.column] == bar.stop)
    through.sort_with((a, b) => a.tops[bar.column] < b.tops[bar.column])
    var filled_to = bar.top
    for ribbon in through {
      expect is_close(ribbon.tops[bar.column], filled_to)
      filled_to += ribbon.thickness
    }

    expect is_close(filled_to, bar.top + bar.height)
  }
}

test "a ribbon is as thick as its attempts, and its outline joins its bars" {
  drawn = diagram(visits([1, 2], ["cron"]))
  expect drawn.bars.map(bar => (bar.top, bar.height)) == [(55.0, 28.0), (55.0, 28.0)]
  outline = drawn.ribbons[0].outline()
  expect outline.starts_with("M0.00,55.00C") and outline.ends_with(" 0.00,83.00Z")
  expect outline.contains(" 80.70,55.00L80.70,83.00C")
}
