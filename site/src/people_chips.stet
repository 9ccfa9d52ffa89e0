// A few people's names in a row.
import avatar { Avatar }

pub view Chips(names: List<Text>, ...div) {
  <div ...>
    if names.is_empty() { <span class="muted">"Nobody"</span> }
    for i, name in names key i {
      <span class="person">
        <Avatar name={name} aria-hidden="true"/><span class="name">{name}</span>
      </span>
    }
  </div>
}
