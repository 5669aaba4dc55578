// Whatever the groups are, our own downloads mustn't keep a line flooded, leave it idle, or starve
// each other.
import ./agency { Agency, Line, Survey }

data Shop { kilobits: Int, downloads: Int, buffer: Duration = 200ms, distance: Duration = 12ms }

fn start_agency(head_office_kilobits: Int?, shops: [Shop], seed: Int) -> Agency {
  lines = shops.map(shop => Line {
    kilobits: shop.kilobits,
    buffer: shop.buffer,
    distance: shop.distance,
  })

  var agency = Agency(lines, seed)
  agency.head_office = head_office_kilobits.map(kilobits => Line { kilobits })
  agency.start_within_a_second(shops.map(shop => shop.downloads))
  agency
}

// Covers seconds 15 to 60.
fn survey_minute(head_office_kilobits: Int?, shops: [Shop], seed: Int) -> Survey {
  var agency = start_agency(head_office_kilobits, shops, seed)
  agency.run(14s)
  agency.survey(45s)
}

fn alike_shops(kilobits: [Int], downloads: Int) -> List<Shop> {
  kilobits.map(each => Shop { kilobits: each, downloads })
}

test "shops are a group each, and fill their lines, while head office's line has room" {
  survey = survey_minute(100_000, alike_shops([4_000, 4_000, 1_000], 3), each(1..=3))
  expect survey.last_grouping().sorted() == [[0, 0, 0], [1, 1, 1], [2, 2, 2]]
  for shop in survey.shops {
    expect shop.percent_used >= 95 and shop.percent_dropped < 1.0
  }
}

test "twenty downloads on a slow line become one group, and fill it" {
  survey = survey_minute(none, [Shop { kilobits: 2_000, downloads: 20 }], each(1..=3))
  expect survey.last_grouping().size == 1
  expect survey.shops[0].percent_used >= 95 and survey.shops[0].percent_dropped < 1.0
}

test "many downloads slow to what their line carries" {
  (shop, percent_used) = each(
    (Shop { kilobits: 2_000, downloads: 40 }, 85),
    (Shop { kilobits: 2_000, downloads: 60 }, 85),
    (Shop { kilobits: 64, downloads: 3, buffer: 500ms }, 75),
  )
  outcome = survey_minute(none, [shop], each(1..=3)).shops[0]
  expect outcome.percent_dropped < 3.0
  expect outcome.percent_used >= percent_used and outcome.fewest_blocks >= 45
}
