// Marks someone who has news, and leads to their call.
import icons { Icon }
import ../rules/records { Person }

pub view CallMark(person: Person) {
  <a
    class="call-mark"
    href="/calls#call-{Int(person.id)}"
    aria-label="Call {person.name}"
    data-tip="{person.name} has news to hear"
  >
    <Icon name={icons.phone}/>
  </a>
}
