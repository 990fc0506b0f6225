test "a record makes its name exist, and the names above it" {
  var zone = Zone.new(names.parse("test"), Record { data: :authority(1, "") })
  record = Record { data: :alias(names.parse("elsewhere")) }
  zone.add(names.parse("a.b.test"), record)

  expect zone.records_of(names.parse("a.b.test"), records.cname) == [record]
  expect zone.records_of(names.parse("a.b.test"), records.a).is_empty()
  expect zone.has(names.parse("b.test")) and zone.records_at(names.parse("b.test")).is_empty()
  expect not zone.has(names.parse(each("a.test", "x.a.b.test")))
}
