test "a request is refused unless all of it is understood" {
  expect Request.read("VG + no nuts + vegan")?.title() == "vegan + nut-free"
  expect Request.read("no dairy or nuts")?.title() == "dairy-free + nut-free"
  expect Request.read(each("", "halal", "vegan, halal", "no nuts or wheat")) is none
}
