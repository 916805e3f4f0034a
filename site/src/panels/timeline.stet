// The controls for the animation, over a chart of the clearances along the swing.
import icons { Icon }
import ../rules/angles { one_degree }
import ../rules/dips
import ../rules/gauges { Gauge }
import ../rules/study { Study }
import ../state/editor
import ../state/playback

const most_notches = 1000

// The chart's size in its own units.
const width = 1000
const height = 30.0

pub view Timeline() {
  <section class="timeline" aria-label="Motion">
    if editor.built is some(study) {
      <Transport study={study}/>
      for gauge in Gauge.all { <Lane study={study} gauge={gauge}/> }
    } else {
      <p class="muted">"There's no motion to show until a linkage can be built."</p>
    }
  </section>
}

view Transport(study: Study) {
  route = study.route
  angle = playback.angle_on(route)
  turned = (F64((angle - route.start).abs()) / F64(one_degree)).to_fixed(0)

  // Each of the slider's notches needs an angle of its own, or a key's step would spring back.
  notches = (route.end - route.start).abs().clamp(1, most_notches)

  <button class="play" on.click={playback.toggle()}>
    if playback.is_playing {
      <Icon name={icons.pause}/>"Pause"
    } else {
      <Icon name={icons.play}/>"Play"
    }
  </button>
  <div class="track">
    for stop in route.stops key stop.stage {
      if route.stop(stop.stage) is none { continue }
      <button
        class="stop plain"
        style.left="{route.share_at(stop.angle) * 100.0}%"
        aria-label="Go to {stop.stage.label}"
        on.click={playback.show_pose(stop.stage)}
      >
        "{stop.stage.number}"
      </button>
    }
    <input
      type="range"
      aria-label="Swing"
      aria-valuetext="{turned} degrees"
      min="0"
      max={notches}
      value={(route.share_at(angle) * F64(notches)).round().to_int_clamped(0, notches)}
      on.input={playback.show_share(F64(value) / F64(notches))}
    />
  </div>
  <span class="reading turned">"{turned}°"</span>
}

view Lane(study: Study, gauge: Gauge) {
  live area = area_under(study, gauge)
  live bands = low_bands(study, gauge)
  live limit = gauge.limit(study)
  live angle = playback.angle_on(study.route)
  live reading = gauge.read(study, study.position(@angle))
  live x = study.route.share_at(@angle) * F64(width)

  <span class="muted">{gauge.label}</span>
  <svg
    class="lane {gauge.name}"
    viewBox="0 0 {width} {height}"
    preserveAspectRatio="none"
    aria-hidden="true"
  >
    for i, band in @bands key i {
      <rect class="low" x={band.0} width={max(band.1 - band.0, 4.0)} height={height}/>
    }
    <path class="area" d={@area}/>
    <path class="limit" d="M 0 {y_of(gauge, @limit)} H {width}"/>
    <path class="cursor" d="M {@x} 0 V {height}"/>
  </svg>
  <span class="reading {gauge.name}" class.is-low={@reading < @limit}>
    {gauge.text(study, @reading)}
  </span>
}

fn area_under(study: Study, gauge: Gauge) -> Text {
  points = study.swing.map(it => "{x_of(study, it.angle)} {y_of(gauge, gauge.read(study, it))}")
  "M 0 {height} L {points.join(" L ")} V {height} Z"
}

// The left and right edges of each stretch where the reading is too low.
fn low_bands(study: Study, gauge: Gauge) -> List<(F64, F64)> {
  dips.dips(study.swing.map(it => gauge.read(study, it)), gauge.limit(study)).map(
    dip => (x_of(study, study.swing[dip.first].angle), x_of(study, study.swing[dip.last].angle))
  )
}

fn x_of(study: Study, angle: Int) -> F64 { (study.route.share_at(angle) * F64(width)).round_to(1) }

fn y_of(gauge: Gauge, reading: F64) -> F64 {
  (height * (1.0 - (reading / gauge.full).clamp(0.0, 1.0))).round_to(2)
}
