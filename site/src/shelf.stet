// The row of containers to choose from.
import ./geometry { picture_height, picture_width }
import ./keepsake { Container }
import ./silhouette { Silhouette }

pub view Shelf() {
  <div class="shelf" role="group" aria-label="Containers">
    <span>"Pour into"</span>
    for container in Container.all {
      <button
        class="plain"
        aria-pressed={keepsake.container == container}
        on.click={keepsake.choose(container)}
      >
        <Thumbnail silhouette={keepsake.silhouette_of(container)}/>
        {container.label}
      </button>
    }
  </div>
}

view Thumbnail(silhouette: Silhouette) {
  <svg viewBox="0 0 {picture_width} {picture_height}" aria-hidden="true">
    for i, stroke in silhouette.strokes key i {
      points = stroke.points.map(point => "{point.x.round()},{point.y.round()}").join(" ")
      if stroke.is_closed { <polygon points={points}/> } else { <polyline points={points}/> }
    }
  </svg>
}
