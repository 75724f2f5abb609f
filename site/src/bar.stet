// A groove that's partly filled, for a need or a talent.

// The caller's style sheet sets `--fill`, which is its color, and `--glide`, which is how long it
// takes to move. `mark` is a level to draw a line at.
pub view Bar(percent: Int, mark: F64? = none, ...div) {
  <div class="bar" ...>
    <i style.width="{percent}%"></i>
    if mark is some(level) { <u style.left="{level}%"></u> }
  </div>
}
