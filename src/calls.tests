import ./wire

test "a search has a minute, unless it asks for more or less" {
  line = `{"id":1,"call":"search","params":{"shaft":"",`
    + `"conditions":[{"name":"cold","hull_um":[]}],"limits":[],"shims":[]}}`
  expect wire.parse_request(line).read<SearchParams>().time_limit_s == 60
}
