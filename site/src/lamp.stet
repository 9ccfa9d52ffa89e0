// A signal lamp. Each color has a symbol and a name too, for those who can't tell them apart.
import icons { Icon }
import ../../share/lamp_colors { Lamp }

pub table meaning(lamp: Lamp) -> Str {
  :green => "Passed on first sight"
  :blue  => "Needs a fresh reader"
  :amber => "Took a guess or help"
  :red   => "Stopped someone"
  :dark  => "Untried"
}

pub view LampLight(lamp: Lamp, is_large: Bool = false) {
  <span
    class="lamp"
    class.large={is_large}
    data-lamp={lamp.name}
    role="img"
    aria-label={meaning(lamp)}
  >
    match lamp {
      :green => <Icon name={icons.check}/>
      :blue => <Icon name={icons.eye}/>
      :amber => <Icon name={icons.triangle_alert}/>
      :red => <Icon name={icons.x}/>
      :dark => {}
    }
  </span>
}

pub view Legend() {
  <ul class="legend" aria-label="What the lamps mean">
    for lamp in Lamp.all {
      <li><LampLight lamp={lamp}/><span aria-hidden="true">{meaning(lamp)}</span></li>
    }
    <li>"Fresh: testers who could still turn it green"</li>
  </ul>
}
