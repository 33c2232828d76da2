// A Session runs the view with no terminal.

test "the kits are listed with their prices" {
  var app = App { kits: kits.parse(kits.sample_table) }, session = ui.Session.new((80, 24))
  frame = session.render((edit provider) => with ui.View = edit provider { show(edit app) })
  expect frame.text().lines().any(line => line.contains("Taa 20") and line.contains("KSh 12,900"))
}
