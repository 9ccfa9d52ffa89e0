import server/scenarios
import ./main { play }
import ./scenes { sampled }

with scenarios

test "the sample shows every kind of lamp, and a real tester can join it" {
  play(() => {
    guide = sampled()
    expect guide.lamps() == [:green, :green, :green, :green, :blue, :amber, :red, :green, :dark]
    guide.tester("ann").pass(5)
    expect guide.signal(5).passed_by == ["ann"]
  })
}
