// A row of an update's preview for each section of the draft, and each step that it takes out.
import locale
import ../../share/fates { Fate }
import ../../share/lamp_colors { Lamp }
import ../../src/preview { Preview }
import ../../src/steps { ListedStep, Words }
import ./changed_words { ChangedWords }
import ./instructions { Instructions }
import ./lamp { LampLight }

pub table Kind | label: Str  | tone: Literal {
  unchanged    | "Unchanged" | ""
  rewritten    | "Rewritten" | "warning"
  new          | "New"       | "primary"
  left_out     | "Left out"  | ""
  taken_out    | "Taken out" | "danger"
}

pub table kind_of(fate: Fate) -> Kind {
  :unchanged(_)       => :unchanged
  :rewritten(_, _, _) => :rewritten
  :new(_)             => :new
  :left_out           => :left_out
}

// Returns a step's number as the guide stands, and the step.
fn find_step(shown: Preview, step_id: Str) -> (Int, ListedStep) {
  position = shown.steps.find_where(step => step.id == step_id) else panic("it lists each step")
  (position + 1, shown.steps[position])
}

// Each section's number once the update is applied.
fn new_numbers(shown: Preview) -> List<Int?> {
  var numbers = List<Int?>(), count = 0
  for section in shown.sections {
    if section.fate is :left_out {
      numbers.push(none)
    } else {
      count += 1
      numbers.push(count)
    }
  }

  numbers
}

// `picker` draws the picker of the section at a position.
pub view UpdateRows(shown: Preview, picker: view(Size)) {
  live numbers = new_numbers(shown)

  <ul class="update-rows">
    for i, section in shown.sections key i {
      paired = section.fate.step_id().map(step_id => find_step(shown, step_id))
      <li class="panel">
        <RowHeader
          kind={kind_of(section.fate)}
          title={section.words.title}
          was={paired?.0}
          now={@numbers[i]}
        >
          picker(i)
        </RowHeader>
        match section.fate {
          :rewritten(step_id, lost, fresh) => {
            <ChangedWords before={find_step(shown, step_id).1.words} after={section.words}/>
            <footer><LostLamp lost={lost}/><FreshReaders names={fresh}/></footer>
          }
          :new(fresh) => {
            <Folded words={section.words}/>
            <footer>
              if fresh is some(names) {
                <FreshReaders names={names}/>
              } else {
                <p class="danger">"This can't be added."</p>
              }
            </footer>
          }
          else => {}
        }
      </li>
    }
    for gone in shown.taken_out key gone.step_id {
      (number, step) = find_step(shown, gone.step_id)
      <li class="panel">
        <RowHeader kind={:taken_out} title={step.words.title} was={number} now={none}></RowHeader>
        <Folded words={step.words}/>
        <footer><LostLamp lost={gone.lamp}/></footer>
      </li>
    }
  </ul>
}

view RowHeader(kind: Kind, title: Text, was: Int?, now: Int?, children: view()) {
  <header>
    <span class="badge {kind.tone}">{kind.label}</span>
    <h3>{title}</h3>
    <span class="numbers muted">{renumbering(was, now)}</span>
    children()
  </header>
}

fn renumbering(was: Int?, now: Int?) -> Text {
  match (was, now) {
    (some(before), some(after)) => "Step {before} → {after}"
    (some(before), none) => "Was step {before}"
    (none, some(after)) => "Will be step {after}"
    (none, none) => "Not a step"
  }
}

view Folded(words: Words) {
  <details><summary>"Instructions"</summary><Instructions text={words.instructions}/></details>
}

view LostLamp(lost: Lamp) {
  <p class="lost">
    <LampLight lamp={lost}/>
    if lost is :dark { "Its lamp is already dark." } else { "Loses its {lost.name} lamp." }
  </p>
}

view FreshReaders(names: List<Text>) {
  if names.is_empty() {
    <p class="fresh danger">"It needs a new tester."</p>
  } else {
    <p class="fresh">"{locale.list(names)} could turn it green."</p>
  }
}
