test "a map is read whatever its order, comments and repeats" {
  mesh = parse(
    "\u{feff}# Our town\r\nlink mill barn\n\n  link\tbarn hall # 5 GHz\nlink barn mill\ngateway hall"
  )
  expect mesh.names == ["barn", "hall", "mill"]
  expect mesh.neighbors == [[1, 2], [0], [0]]
  expect mesh.is_gateway == [false, true, false]
  expect mesh.find("mill") == 2 and mesh.find("silo") is none
}

fn problem_with(text: Str) -> Text {
  _ = parse(text) catch e { return e.message }
  "none"
}

test problem_with {
  "gateway 10.0.0.1"              => "none"
  ""                              => "there's no gateway"
  "link a b"                      => "there's no gateway"
  "gateway a\nlink a"             => "line 2: expected `gateway NAME` or `link NAME NAME`"
  "gateway a b"                   => "line 1: expected `gateway NAME` or `link NAME NAME`"
  "gateway a\nlink a a"           => "line 2: a radio can't link to itself"
  "gateway hall\nlink Hall b"     => "line 2: Hall was spelled hall earlier"
  "gateway a\nlink a b\nlink c d" => "c has no route to a gateway"
}

test "a name can't be an option, a path or a piece of a shell line" {
  name = each("-oProxyCommand", "../a", "a/b", "a;b", "a$b", "é")
  expect problem_with("gateway {name}").starts_with("line 1: a name has letters")
}
