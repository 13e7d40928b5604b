import ./helpers { id_of, surveyed }

test "forward is to the right, and port or up is at the top" {
  (survey, layout) = surveyed("sensor gnss from ref 8 m forward, 2 m port, 4 m up")
  (view, meters_above) = each((View.top, 2.0), (View.side, 4.0))
  sheet = Sheet(survey, layout, view)
  spot = sheet.spot(layout.at_rest(id_of(survey, "gnss")).at)
  expect ((spot - sheet.origin) / sheet.pixels_per_meter - vec2(8.0, -meters_above)).length() < 1e-9
  expect sheet.draw(survey, layout, []).contains("<circle cx=\"{px(spot.x)}\" cy=\"{px(spot.y)}\"")
}

test "a lowered sensor is drawn where it is, inside the plot" {
  (survey, layout) = surveyed("""
    mount keel position flush position lowered 30 m down
    sensor adcp from ref 5 m down on keel
    """)
  sheet = Sheet(survey, layout, :side)
  svg = sheet.draw(survey, layout, [1])
  expect svg.contains("from starboard, with keel lowered<") and svg.contains(">35.000 m down<")
  expect sheet.spot(layout.pose(id_of(survey, "adcp"), [1]).at).y < sheet.plot_bottom
}

test "a survey of one point is drawn, and the ship's name is escaped" {
  (survey, layout) = surveyed("")
  svg = Sheet(survey, layout, each(View.all)).draw(Survey { ..survey, ship: "<A&B>" }, layout, [])
  expect svg.contains("&lt;A&amp;B&gt;") and not svg.contains("NaN")
}

test "labels never overlap or leave the page" (labels: [(u16, u8)], spare: u8) {
  widths = labels.map(((_, width)) => F64(width))
  page_width = widths.sum() + 2.0 * margin + F64(spare)
  centers = spread(labels.map(((wanted, _)) => F64(wanted)).sorted_by(x => x), widths, page_width)
  var edge = margin
  for at, center in centers {
    expect center - widths[at] / 2.0 >= edge
    edge = center + widths[at] / 2.0
  }

  expect edge <= page_width - margin
}
