import server/scenarios
import ./main { play }
import ./scenes { sampled }
import ./guides

with scenarios

test "the sample shows every kind of lamp, and a real tester can join it" {
  play(() => {
    guide = sampled()
    expect guide.lamps() == [:green, :green, :green, :green, :blue, :amber, :red, :green, :dark]
    guide.tester("ann").pass(5)
    expect guide.signal(5).passed_by == ["ann"]
  })
}

test "a second sample can only be loaded once the first is closed" {
  play(() => {
    guide = sampled()
    expect guide.wren.send(Server.sample.load()) fails e
      and e.message.contains("already have a sample")
    guide.wren.send(Server.guides.set_closed(guide.id, true))
    expect guide.wren.send(Server.sample.load()) != guide.id
  })
}
