// Small things that several screens draw.
import avatar { Avatar }

pub view StudentLink(id: Str, name: Str) {
  <span class="person"><Avatar name={name}/><a href="/students/{id}">{name}</a></span>
}
