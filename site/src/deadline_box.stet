// An entry's deadline, under its words.
import icons { Icon }
import ../../share/deadlines { Deadline }
import ./wording

pub view DeadlineBox(deadline: Deadline) {
  <div class="deadline">
    <Icon name={icons.calendar_clock}/>
    <div>
      <p><span class="sr-only">"Deadline: "</span><strong>{deadline.task}</strong></p>
      <p class="terms">{wording.terms(deadline)}</p>
    </div>
  </div>
}
