// Draws a line as an origami book does: dashed for a valley, and dash-dot for a mountain.
import ./cutout { Bend }

// The line has `repeats` of its pattern, and begins and ends with half a dash. So a short one can
// still be read, and corners show.
pub view Dashes(bend: Bend, repeats: F64, ...path) {
  <path
    class="dashes {bend.name}"
    pathLength={max(3, repeats.round().to_int_clamped())}
    stroke-dasharray={if bend == :valley { "0.6 0.4" } else { "0.54 0.18 0.1 0.18" }}
    stroke-dashoffset={if bend == :valley { "0.3" } else { "0.27" }}
    fill="none"
    ...
  />
}
