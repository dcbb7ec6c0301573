import ./samples { cylinder }

test "a stack that's empty, flat or too high can't be read" {
  tall = json.encode(cylinder(300, 20))
  expect json.try_decode<Stack>("[{tall}]") is not none
  expect json.try_decode<Stack>("[{tall},{tall}]") is none
  expect json.try_decode<Stack>("[{tall.replace("300.00", "0")}]") is none
  expect json.try_decode<Stack>("[]") is none
}

fn is_readable(shape: Str, bottom: Str, top: Str) -> Bool {
  section = `{"shape":"SHAPE","height_mm":5,"bottom":{"width_mm":46,"depth_mm":30,"corner_mm":BOTTOM},"top":{"width_mm":16.01,"depth_mm":20,"corner_mm":TOP}}`
  json.try_decode<Section>(
    section.replace("SHAPE", shape).replace("BOTTOM", bottom).replace("TOP", top)
  ) is not none
}

test "each end's radius runs up to half its smaller side, and an oval has none" {
  expect is_readable("rectangle", "15", "8") and is_readable("oval", "0", "0")
  expect not is_readable("rectangle", "15.01", "8") and not is_readable("rectangle", "15", "8.01")
  expect not is_readable("oval", "0.01", "0") and not is_readable("oval", "0", "0.01")
}
