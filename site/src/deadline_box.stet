// An entry's deadline, under its words.
import icons { Icon }
import ../../share/deadlines { Deadline }
import ../../share/progress { Progress }
import ./wording

// Staff who review it aren't its readers, and may have no dates.
pub view DeadlineBox(deadline: Deadline, reader: Progress? = none) {
  <div class="deadline">
    <Icon name={icons.calendar_clock}/>
    <div>
      <p><span class="sr-only">"Deadline: "</span><strong>{deadline.task}</strong></p>
      <p class="terms">{wording.terms(deadline)}</p>
      if reader is some(progress) { <p class="due">{wording.due(deadline.timing.due_for(progress))}</p> }
    </div>
  </div>
}
