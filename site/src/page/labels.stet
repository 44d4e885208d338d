// The electrodes' labels, which float over the picture.
import ../state/scene

pub view Labels() {
  for label in scene.world.labels() key (label.tube, label.electrode) {
    size = label.box.high - label.box.low
    <span
      class="label {label.electrode.name}"
      style.left="{label.box.low.x}px"
      style.top="{label.box.low.y}px"
      style.width="{size.x}px"
      style.height="{size.y}px"
    >
      {label.electrode.label}
    </span>
  }
}
