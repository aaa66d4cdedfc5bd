// A red mark in the corner of a button, for the holes behind it that aren't fair.

pub view WarningMark(children: view(), label: Str) {
  <span class="warning-mark" role="img" aria-label={label}>children()</span>
}
