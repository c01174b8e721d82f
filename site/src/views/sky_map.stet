// The whole sky, with the targets, the calibrators and the part that's out of reach.
import extra/zoomable { Zoomable }
import ../charts/points { Point, points_text }
import ../charts/projection { center, half_height, half_width, place, project }
import ../draft
import ../rules/calibrators
import ../rules/instrument
import ../rules/plan { Entry }
import ../rules/sky
import ../rules/wording

const northern_limit = 90.0 + instrument.latitude - instrument.elevation_limit

pub view SkyMap(selected: Entry) {
  <figure class="chart">
    <Zoomable label="Sky map">
      <svg
        viewBox="0 0 {projection.width} {projection.height}"
        role="img"
        aria-label="The targets and calibrators on a map of the sky"
      >
        <Backdrop/>
        for entry in draft.planned.entries key entry.target.id {
          spot = place(sky.in_2000(entry.target.position))
          <circle
            class="target"
            role="presentation"
            class.flagged={entry.is_flagged()}
            cx={spot.x.round_to(1)}
            cy={spot.y.round_to(1)}
            r="4"
            data-tip={draft.names.title(entry.target)}
            on.click={draft.select(entry.target.id)}
          />
        }
        <Spotlight entry={selected}/>
      </svg>
    </Zoomable>
    <figcaption>
      <span><i class="swatch is-exposure"></i>"Targets"</span>
      <span><i class="swatch is-calibration"></i>"Calibrators"</span>
      if selected.target.calibrator is :named(calibrator) {
        <span>
          <i class="swatch is-calibration is-named"></i>"{calibrator.name}, which you named"
        </span>
      }
      <span>"A calibrator has to lie within the {selected.target.receiver.reach}° ring."</span>
    </figcaption>
  </figure>
}

view Backdrop() {
  <ellipse class="sky" cx={center.x} cy={center.y} rx={half_width} ry={half_height}/>
  <g class="milky-way">
    for i, line in projection.loop_through(sky.on_milky_way) key i {
      <polyline points={points_text(line)}/>
    }
  </g>
  <polygon class="too-low" points={points_text(projection.north_of(northern_limit))}/>
  <g class="grid">
    for hour in 3..24 by 3 {
      <polyline points={points_text(projection.meridian(F64(hour * 15)))}/>
    }
    for dec in [-60.0, -30.0, 0.0, 30.0] key dec.bits() {
      <polyline points={points_text(projection.parallel(dec))}/>
    }
  </g>
  <text class="warning-label" x={center.x} y="36">"Never above {wording.limit_text}"</text>
  for hour in 3..24 by 3 {
    <text x={project(F64(hour * 15), 0.0).x} y={center.y - 3.0}>"{hour}h"</text>
  }
  for calibrator in calibrators.all {
    spot = place(sky.in_2000(calibrator.position))
    <circle class="calibrator" cx={spot.x} cy={spot.y} r="1.5" data-tip={calibrator.name}/>
  }
}

// The selected target's name, its calibrator, and how far off that may be.
view Spotlight(entry: Entry) {
  live direction = sky.in_2000(entry.target.position)
  live spot = place(@direction)

  <g class="spotlight">
    for i, line in projection.ring(@direction, entry.target.receiver.reach) key i {
      <polyline points={points_text(line)}/>
    }
    // One that she named is marked even if the target is flagged, since it may be why.
    if entry.target.calibrator is :named(calibrator) {
      named = place(sky.in_2000(calibrator.position))
      <path class="named" d="M{named.x.to_fixed(1)},{named.y.to_fixed(1)} m0,-5 l5,5 -5,5 -5,-5 z"/>
    } else if draft.planned.booking_of(entry) is some(booking) {
      chosen = place(sky.in_2000(booking.calibrator.position))
      <circle class="chosen" cx={chosen.x.round_to(1)} cy={chosen.y.round_to(1)} r="3"/>
    }
    <text x={@spot.x.clamp(90.0, projection.width - 90.0)} y={label_height(@spot)}>
      {draft.names.title(entry.target)}
    </text>
  </g>
}

// The name goes on the side that's toward the equator, where there's always room.
fn label_height(spot: Point) -> F64 {
  if spot.y > center.y { spot.y - 27.0 } else { spot.y + 36.0 }
}
