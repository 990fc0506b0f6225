// Builds names and zones for the tests.
import ./model { World, dotted }
import ./names { Name }
import ./zone_file
import ./zones { Zones }

pub fn name(written: Str) -> Name {
  names.parse(written) catch e { panic("a test misspelled {written}: {e.message}") }
}

// Each zone is written as its apex, and then its records, with a bar before each.
pub fn zones_of(written: [Str]) -> Zones {
  var loaded = Zones.new()
  for each in written {
    (apex, rest) = each.cut('|')
    text = "$ORIGIN {apex}\n@ SOA ns admin 1 2 3 4 5\n{(rest else "").replace("|", "\n")}"
    file = zone_file.parse("test", text) catch e { panic("a test's zone is wrong: {e.message}") }
    loaded.put(file.zone, "test")
  }

  loaded
}

// Returns records by which x.{prefix}0 is rewritten `count` times, to x.{prefix}{count}.
pub fn dname_chain(prefix: Str, count: Int) -> Text {
  List.filled_by(count, at => "{prefix}{at} DNAME {prefix}{at + 1}").join("|")
}

pub fn zones_in(world: World) -> Zones {
  var loaded = Zones.new()
  for apex in world.apexes {
    file = zone_file.parse("test", world.file(apex)) catch e {
      panic("{dotted(apex)}: {e.message}")
    }

    loaded.put(file.zone, "test")
  }

  loaded
}

// A provider's export, whose SOA's name has no last dot.
pub const export = """
  example.com 3600 IN SOA ns1.example.com. h.example.com. 1 2 3 4 5
  www.example.com. 60 IN A 192.0.2.3
  mail 60 IN A 192.0.2.2
  """

// The pieces of a transfer of example.com., as dig prints it.
pub const dig_heading = "; <<>> DiG 9.18.24 <<>> @ns1.example.com example.com AXFR\n"
pub const dig_soa = "example.com. 3600 IN SOA ns1.example.com. h.example.com. 1 2 3 4 5\n"

pub const dig_part =
  "{dig_soa}example.com. 3600 IN NS ns1.example.com.\nmail.example.com. 3600 IN A 192.0.2.2\n"

pub const dig_rest = "ns1.example.com. 3600 IN A 192.0.2.1\nwww.example.com. 3600 IN A 192.0.2.3\n"
