// A Session runs the view with no terminal.

test "the screen shows the code and the keys" {
  var app = App.new("one.stack", "func main\n  push 1\nend"), session = ui.Session.new((80, 24))
  frame = session.render((edit provider) => with ui.View = edit provider { show(edit app) })
  expect frame.text().contains("push 1") and frame.text().contains("quit")
}
