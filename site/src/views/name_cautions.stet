// Points out names that may each be two people.
import ../reading/cells

pub view NameCautions(names: [Text]) {
  for name in names.filter(it => cells.may_be_two_people(it)) {
    <p class="caution">"“{name}” is read as one person. If it's two, put a comma between them."</p>
  }
}
