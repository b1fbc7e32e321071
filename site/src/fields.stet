// Fields and their labels. What's typed in one goes in the direction of its first letter. If it's
// refused, Stet puts the reason after the label, inside the div.

pub view Field(label: Str, ...input) {<div><label>{label} <input dir="auto" .../></label></div>}

// `children` go under the box, as a hint.
pub view TextArea(label: Str, children: view(), ...textarea) {
  <div><label>{label} <textarea dir="auto" ...></textarea> children()</label></div>
}
