// The tab that gives the instrument's figures, so that the sums can be checked by hand.
import fields
import extra/data_table { column }
import ../rules/calibrators
import ../rules/exposure
import ../rules/instrument { Receiver }
import ../rules/wording

data Figures { receiver: Text, tuning: Text, minute: Text, hour: Text, scan: Text, reach: Text }
Figures is fields.Fields

fn figures_of(receiver: Receiver) -> Figures {
  Figures {
    receiver: receiver.label,
    tuning: receiver.tuning,
    minute: "{receiver.noise.with_commas()} µJy",
    hour: "{exposure.noise_after(receiver, 60).to_fixed(1)} µJy",
    scan: "{receiver.scan} min",
    reach: "{receiver.reach}°",
  }
}

pub view Telescope() {
  live columns = [
    column("receiver", "Receiver", sortable: false),
    column("tuning", "Tuning", sortable: false),
    column("minute", "Noise in 1 min", sortable: false, numeric: true),
    column("hour", "Noise in 1 h", sortable: false, numeric: true),
    column("scan", "Longest scan", sortable: false, numeric: true),
    column("reach", "Calibrator within", sortable: false, numeric: true),
  ]
  live table = data_table.table(Receiver.all.map(figures_of), it => it.receiver, @columns)

  <article class="panel stack guide">
    <h2>"The {instrument.name}"</h2>
    <p>
      "It stands in the Karoo, at {-instrument.latitude}° S and {instrument.longitude}° E, and its dishes can point down to {wording.limit_text} above the horizon. The telescope is made up, but the sky over it is the real one."
    </p>
    <data_table.Table table={@table} label="Receivers"/>
    <h3>"How the hours are worked out"</h3>
    for paragraph in wording.method { <p>{paragraph}</p> }
    <h3>"How the nights are chosen"</h3>
    <p>
      "Targets are booked from the top of your list. Each gets the nearest of the {calibrators.all.size} calibrators that lets it fit, and then the longest openings that are left, with one session in each, and about one a day at most. Of equally long openings, it gets those where it's highest near midnight."
    </p>
    <p>
      "A group is booked at its first member's place, with the calibrator whose farthest member is nearest. Its members are admitted in order. They get one session if that's enough, and otherwise fill the longest openings first."
    </p>
    <p>
      "If you name a calibrator for a target or a group, no other is used. It needn't be listed below, but the same limits hold for it."
    </p>
    <p>
      "A target that doesn't fit in full is flagged, and no time is requested for it. Your proposal is kept in this browser, and isn't sent anywhere."
    </p>
    <h3>"The calibrators"</h3>
    <p>
      "Each name gives a J2000 position, in hours and minutes and then degrees and arcminutes. One that's within {wording.degrees_text(calibrators.position_error)} of a target is passed over, since it may be the target itself."
    </p>
    <ul class="calibrators">
      for calibrator in calibrators.all { <li>{calibrator.name}</li> }
    </ul>
  </article>
}
