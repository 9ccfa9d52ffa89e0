// What an invitation's link opens.
import router
import ../../src/testers
import ./layout { Narrow }

view JoinScreen(code: Text) at "/join/{code}" in Narrow {
  live invitation = await Server.testers.invitation(code)

  <title>"Test {@invitation.title}"</title>
  <div class="card stack">
    <hgroup>
      <p>"{@invitation.writer} is looking for fresh readers"</p>
      <h1>{@invitation.title}</h1>
    </hgroup>
    <p>
      "You'll follow {@invitation.step_count.with_noun("step", "steps")}, one at a time, and log how each one went. It's the guide that's on trial, so getting stuck is the most useful thing that you can do."
    </p>
    if @invitation.is_own {
      <p class="alert">
        "You wrote this guide, so you can't test it. Send this link to a colleague."
      </p>
    } else {
      <button
        class="primary"
        on.click={
          id = await Server.testers.join(code)
          router.replace("/walk/{id}")
        }
      >
        if @invitation.has_joined { "Carry on testing" } else { "Join as a tester" }
      </button>
    }
  </div>
}
