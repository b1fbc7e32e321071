// The fields that an entry's deadline and a to-do share.
import editing { Draft }
import ../../share/deadlines { Timing }
import ../../share/milestones { Milestone }
import ./fields { Field }
import ./wording

pub view TimingFields(edit timing: Draft<Timing>) {
  <div class="timing">
    <Field label="Days" inputmode="numeric" value={edit @timing.days} required/>
    <div>
      <label>
        "Before or after"
        <select value={edit @timing.side} required>
          <option value="">"Choose one"</option>
          <option value="before">"before"</option>
          <option value="after">"after"</option>
        </select>
      </label>
    </div>
    <div class="milestone">
      <label>
        "Milestone"
        <select value={edit @timing.milestone} required>
          <option value="">"Choose one"</option>
          for milestone in Milestone.all {
            <option value={milestone.name}>{wording.event(milestone)}</option>
          }
        </select>
      </label>
    </div>
  </div>
}
