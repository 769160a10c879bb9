// Points out names that may each be two people, and receivers who may be only the end of a name.
import ../reading/cells

pub view NameCautions(names: [Text], receivers: [Text]) {
  for name in names.filter(it => cells.may_be_two_people(it)) {
    <p class="caution">"“{name}” is read as one person. If it's two, put a comma between them."</p>
  }
  for name in receivers.filter(it => cells.may_be_end_of_name(it)) {
    <p class="caution">
      "“{name}” is read as a receiver by itself. If it's the end of a name, take away the comma before it."
    </p>
  }
}
