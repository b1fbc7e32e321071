// An entry's deadline, under its words.
import icons { Icon }
import ../../share/deadlines { Deadline }
import ../../share/progress { Progress }
import ./wording

pub view DeadlineBox(deadline: Deadline, children: view()) {
  <div class="deadline">
    <Icon name={icons.calendar_clock}/>
    <div class="lines">
      <div>
        <p><span class="sr-only">"Deadline: "</span><strong>{deadline.task}</strong></p>
        <p class="terms">{wording.terms(deadline)}</p>
      </div>
      children()
    </div>
  </div>
}

// On a card, it also has the reader's own date.
pub view YourDeadline(deadline: Deadline, reader: Progress) {
  <DeadlineBox deadline={deadline}>
    <div class="yours"><p class="due">{wording.due(deadline.timing.due_for(reader))}</p></div>
  </DeadlineBox>
}
