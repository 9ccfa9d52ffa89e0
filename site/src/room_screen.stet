// The control room, where the writer watches the testing as it happens.
import ../../src/board { Board }
import ../../src/journal
import ./desk { Desk }
import ./lamp { Legend }
import ./live_log { LiveLog }
import ./signal_line { SignalLine }
import ./trouble_spots { TroubleSpots }
import ./waiting_list { WaitingList }

view RoomScreen(
  id: Text,
  edit only_trouble: Bool = false,
  edit entries: Int = live_log.lines_at_once,
) at "/guides/{id}" in Desk {
  live current = await Server.board.of(id)
  live latest = await Server.journal.latest(id, @only_trouble, @entries)

  <main class="room">
    <div class="console">
      if @current.signals.is_empty() {
        <p class="empty">
          "Each step gets a lamp here."
          <a class="button primary" href="/guides/{id}/steps">"Write the first step"</a>
        </p>
      } else {
        <Gauges board={@current}/>
        <section class="panel" aria-label="The line">
          <SignalLine guide_id={id} board={@current}/>
          <Legend/>
        </section>
        if @current.testers.is_empty() {
          <div class="notice">
            <p>"Nobody is on the line yet."</p>
            <a class="button primary" href="/guides/{id}/testers">"Invite testers"</a>
          </div>
        }
        <WaitingList guide_id={id} board={@current}/>
        <TroubleSpots guide_id={id} signals={@current.signals}/>
      }
    </div>
    <LiveLog
      guide_id={id}
      latest={@latest}
      only_trouble={edit @only_trouble}
      count={edit @entries}
    />
  </main>
}

view Gauges(board: Board) {
  live unproved = board.signals.filter(signal => signal.lamp is not :green)
  live stranded = @unproved.count(signal => signal.unspoiled.is_empty())
  live stopped = board.testers.count(tester => tester.place.status is :stopped)
  live finished = board.testers.count(tester => tester.place.status is :finished)

  <dl class="gauges">
    <div>
      <dt>"Steps green"</dt>
      <dd>"{board.signals.size - @unproved.size}" <small>" of {board.signals.size}"</small></dd>
    </div>
    <div class.alarm={@stranded > 0}>
      <dt>"Steps out of fresh readers"</dt><dd>"{@stranded}"</dd>
    </div>
    <div class.alarm={@stopped > 0}><dt>"Testers stopped"</dt><dd>"{@stopped}"</dd></div>
    <div>
      <dt>"Testers finished"</dt>
      <dd>"{@finished}" <small>" of {board.testers.size}"</small></dd>
    </div>
  </dl>
}
