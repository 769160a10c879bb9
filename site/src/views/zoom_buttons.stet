import icons { Icon }
import ../stage

pub view ZoomButtons() {
  live zoom = stage.line.viewport.zoom

  <div class="row" style.gap="0.15rem">
    <button
      class="ghost icon small"
      aria-label="Zoom out"
      data-tip="Zoom out"
      disabled={@zoom <= 1.0}
      on.click={stage.zoom_by(0.5)}
    >
      <Icon name={icons.zoom_out}/>
    </button>
    <button
      class="ghost icon small"
      aria-label="Zoom in"
      data-tip="Zoom in"
      disabled={@zoom >= stage.line.max_zoom}
      on.click={stage.zoom_by(2.0)}
    >
      <Icon name={icons.zoom_in}/>
    </button>
    <button class="ghost small" disabled={@zoom <= 1.0} on.click={stage.zoom_by(0.0)}>
      "All years"
    </button>
  </div>
}
