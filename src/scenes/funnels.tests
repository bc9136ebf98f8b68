// Defining funnels, and listing them.
import server/scenarios
import /src/main { restart_after_power_loss, send, with_server }

with scenarios

test "a funnel keeps its steps, even through a power failure" {
  with_server(() => {
    expect send("team", "DEFINE signup land form done") == "OK"
    expect send("team", "DEFINE signup land form done") == "OK"
    expect send("team", "DEFINE signup land done") == "ERR exists"
    expect send("team", "DEFINE invite open") == "OK"

    restart_after_power_loss()
    expect send("team", "FUNNELS") == "OK 2\ninvite open\nsignup land form done"
  })
}
