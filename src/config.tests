import system { FakeDisk }
import ./helpers { write }

with Fs, Disk, FileInfo, FileControl = FakeDisk.new()

// The tests write ' for a quote, and angle brackets for braces.
fn spelled(text: Str) -> Text { text.replace("'", "\"").replace("<", "\{").replace(">", "}") }

fn config_of(text: Str) -> Config {
  write("copy/main", spelled(text))
  var root = Root.open("copy") catch e { panic("{e}") }
  read(edit root, "copy/main", spelled(text))
}

fn listing(zones: [Declaration]) -> List<Text> {
  zones.map(zone => match zone.supply {
    :file(file) => "{zone.name} {file}"
    :in_view(view) => "{zone.name} in {view}"
    :lacking(reason) => "{zone.name} {reason}"
    :other_type => "{zone.name} skipped"
  })
}

test "a primary or secondary zone has a file, however it's spelled" {
  kind = each("primary", "Master", "'secondary'", "slave")
  heading = each("zone 'A.test'", "ZONE a.test. in", "zone'a.test'IN")
  expect listing(config_of("{heading} < FILE 'Db'; type {kind}; >;").zones) == ["a.test. Db"]
}

test "other types and classes are skipped, and a zone that lacks something is kept" {
  text = """
    zone '.' < type {each("hint", "stub", "forward", "redirect", "mirror")}; file 'a'; >;
    zone 'bind' {each("CH", "chaos", "hs")} < type primary; file 'b'; >;
    zone 'c' < type secondary; >;
    zone 'd' < file 'd'; >;
    """

  expect listing(config_of(text).zones)
    == [". skipped", "c. the zone has no file", "d. the zone has no type"]
}

test "what's inside another statement is never followed" {
  text = """
    logging < channel c < file 'log'; >; >;
    key zone < include 'gone'; >;
    key-store s < directory '/keys'; >;
    options <
      key-directory '/keys';
      response-policy < zone 'rpz'; > break-dnssec yes;
      catalog-zones < zone 'catalog' default-primaries < 192.0.2.1; >; >;
      include 'hosts';
    >;
    zone 'a' < type primary; update-policy < grant k name a. type; >; file 'a'; >;
    """

  config = config_of(text)
  expect listing(config.zones) == ["a. a"]
    and config.unread.map(each => each.path) == ["copy/hosts"]
}

test "an include is followed in any block, from the directory once that's been read" {
  write("copy/first", spelled("zone 'a' < include 'terms'; >; options < include 'place'; >;"))
  write("copy/terms", spelled("type primary; file 'before';"))
  write("copy/place", spelled("directory 'var';"))
  write("copy/var/terms", spelled("type primary; file 'after';"))
  write(
    "copy/var/zones",
    spelled("\nzone 'b' < include 'terms'; >; zone 'c' < include '/terms'; >;"),
  )

  config = config_of("include 'first'; include 'zones'; include '../../out';")
  expect listing(config.zones) == ["a. before", "b. after", "c. before"]
  expect (config.zones[1].path, config.zones[1].line) == ("copy/var/zones", 2)
  expect config.unread == [Unread { path: "copy/var/../../out", reason: "it leads out of copy" }]
}

test "each view has its own zones, and one of another class is skipped" {
  write("copy/shared", spelled("zone 's' < type primary; file 's'; >;"))
  config = config_of("""
    view 'x' < include 'shared'; zone 'a' < type primary; file 'a'; >; >;
    view 'x' CH < zone 'bind' < type primary; file 'b'; >; >;
    view y IN < match-clients < any; >; zone 'a' < in-view x; >; include 'shared'; >;
    """)

  expect config.views.keys() == ["x", "y"] and config.zones.is_empty()
  expect listing(config.views["x"]) == ["s. s", "a. a"]
  expect listing(config.views["y"]) == ["a. in x", "s. s"]
}

test "what's malformed is reported with its file and line" {
  text = each(
    "zone 'a';",
    "zone < >;",
    "zone 'a' IN IN < >;",
    "zone 'a..b' < >;",
    "zone 'a\n' < >;",
    "'zone' 'a' < >;",
    "zone 'a' < > zone 'b' < >;",
    "acl x < any; > zone 'b' < >;",
    "view v < recursion no include 'b'; >;",
    "zone 'a' < type primary file 'a'; >;",
    "zone 'a' < type primary; file 'a'; file 'b'; >;",
    "zone 'a' < in-view v; file 'a'; >;",
    "zone 'a' < zone 'b' < >; >;",
    "options < zone 'a' < >; >;",
    "options < directory 'a'; directory 'b'; >;",
    "options;",
    "view v < view w < >; >;",
    "view v < >; view v < >;",
    "view v < >; zone '.' < type hint; >;",
    "zone 'a' CH < >; view v < >;",
    "include;",
    "key 'x' < secret 'c2VjcmV0';",
  )

  expect config_of("\n{text}") fails Malformed { path: "copy/main", line: 2, .. }

  write("copy/inner", spelled("\n\n{text}"))
  expect config_of("include 'inner';") fails Malformed { path: "copy/inner", line: 3, .. }
}

test "a configuration can't include itself" {
  write("copy/inner", spelled("\ninclude '{each("main", "./inner")}';"))
  message = "the configuration includes itself"
  expect config_of("options < directory '/'; >; include 'inner';") fails Malformed {
    path: "copy/inner",
    line: 2,
    message: said,
  } and said == message
}

test "no slip of two characters shows a secret" (first: u8, second: u8, is_quoted: Bool) {
  secret = if is_quoted { "'c2VjcmV0'" } else { "c2VjcmV0" }
  key = "key 'k' < secret {secret}; >;"
  whole = "include 'a';\n{key}\nview 'v' <\n{key}\nzone 'b' < type slave; file 'b'; >;\n{key}\n>;"
  shorter = "{whole[..first % whole.size]}{whole[first % whole.size + 1..]}"
  for at in 0..shorter.size {
    text = "{shorter[..at]}{["", "'", ";", "<", ">", "#"][second % 6]}{shorter[at + 1..]}"
    shown = "{config_of(text)}" catch e { "{e}" }
    expect not shown.lower_ascii().contains("vjcm")
  }
}
