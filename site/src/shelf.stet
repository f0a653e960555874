// The row of containers to choose from.
import icons { Icon }
import ./geometry { picture_height, picture_width }
import ./keepsake
import ./silhouette { Silhouette }
import ./sketchpad

pub view Shelf() {
  <div class="shelf" role="group" aria-label="Containers">
    <span>"Pour into"</span>
    for container in keepsake.containers {
      <button
        class="plain"
        aria-pressed={keepsake.container == container and not sketchpad.is_open}
        on.click={
          keepsake.choose(container)
          sketchpad.close()
        }
      >
        <Thumbnail silhouette={keepsake.silhouette_of(container)}/>
        {container.label}
      </button>
    }
    <button id="draw" class="plain" aria-pressed={sketchpad.is_open} on.click={sketchpad.open()}>
      <Icon name={icons.pencil_line}/>
      "Draw"
    </button>
  </div>
}

view Thumbnail(silhouette: Silhouette) {
  <svg viewBox="0 0 {picture_width} {picture_height}" aria-hidden="true">
    for i, stroke in silhouette.strokes key i {
      points = stroke.points.map(point => "{point.x.round()},{point.y.round()}").join(" ")
      if stroke.is_closed { <polygon points={points}/> } else { <polyline points={points}/> }
    }
  </svg>
}
