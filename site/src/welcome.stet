// What a visitor sees in place of any screen that needs an account.
import router
import ../../share/lamp_colors { Lamp }
import ./lamp { LampLight }
import ./sign_in { SignInForm }

const showcase: List<Lamp> = [:green, :green, :amber, :red, :dark]

pub view Welcome() {
  <div class="welcome">
    <div class="pitch">
      <div class="showcase" aria-hidden="true">
        for i, shown in showcase key i { <LampLight lamp={shown} is_large={true}/> }
      </div>
      <p class="headline">"Find out where your guide loses people."</p>
      <p>
        "Colleagues follow your draft one step at a time, and log how each one went. A step turns green when someone who has never seen it gets through unaided."
      </p>
      if router.segments().first() == "join" {
        <p><b>"You've been asked to test a guide. Sign in, or create an account, to begin."</b></p>
      }
    </div>
    <SignInForm/>
  </div>
}
