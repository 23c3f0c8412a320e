// A Session runs the view with no terminal.
import ./assembler { assemble }

test "the screen shows the code and the keys" {
  var app = App.new("one.stack", assemble("func main\n  push 1\nend"))
  var session = ui.Session.new((80, 24))
  frame = session.render((edit provider) => with ui.View = edit provider { show(edit app) })
  expect frame.text().contains("push 1") and frame.text().contains("quit")
}
