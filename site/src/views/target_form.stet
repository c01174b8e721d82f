// The fields of the selected target. Each change is stored at once.
import ../draft
import ../rules/calendar { Season }
import ../rules/calibrators { Choice }
import ../rules/exposure
import ../rules/instrument { Receiver }
import ../rules/position { Declination, RightAscension }
import ../rules/target { Darkness, Target }
import ./entry_field { EntryField }

pub view TargetForm(target: Target) {
  <div class="fields">
    <label class="both">
      "Name"
      <input
        value={draft.names.as_typed(target)}
        on.input={draft.rename(target.id, value)}
        on.blur={draft.end_burst()}
      />
    </label>
    <EntryField
      label="Right ascension"
      current="{target.position.ra}"
      parse={RightAscension.read}
      rule={RightAscension.misfit}
      on.enter={draft.change_target(target.id, it => it.position.ra = value)}
    />
    <EntryField
      label="Declination"
      current="{target.position.dec}"
      parse={Declination.read}
      rule={Declination.misfit}
      on.enter={draft.change_target(target.id, it => it.position.dec = value)}
    />
    <SignalFields target={target}/>
    <GroupField target={target}/>
    <label class="both">
      "Receiver"
      <select
        value={target.receiver}
        on.change={draft.change_target(target.id, it => it.receiver = value)}
      >
        for receiver in Receiver.all {
          <option value={receiver.name}>"{receiver.label}, {receiver.tuning}"</option>
        }
      </select>
    </label>
    <CalibratorField target={target}/>
    <TimingFields target={target}/>
  </div>
}

view SignalFields(target: Target) {
  <EntryField
    label="Faintest signal, µJy"
    current="{target.flux}"
    parse={exposure.read_flux}
    rule={exposure.flux_rule}
    on.enter={draft.change_target(target.id, it => it.flux = value)}
  />
  <EntryField
    label="Significance, σ"
    current="{target.sigma}"
    parse={exposure.read_sigma}
    rule={exposure.sigma_rule}
    on.enter={draft.change_target(target.id, it => it.sigma = value)}
  />
  <div class="both depth">
    <small aria-hidden="true">"Fainter"</small>
    <input
      type="range"
      aria-label="Slide the faintest signal"
      aria-valuetext={target.flux_text()}
      min="0"
      max={exposure.notches.size - 1}
      value={exposure.notch_for(target.flux)}
      on.input={draft.change_target(
        target.id,
        it => it.flux = exposure.notches[value],
        burst: "flux",
      )}
      on.change={draft.end_burst()}
    />
    <small aria-hidden="true">"Brighter"</small>
  </div>
}

// A name counts once it's entered, or on the way to "Field 2" the target would join "Field", and
// take that group's settings.
view GroupField(target: Target) {
  <div class="both group">
    <EntryField
      label="Group"
      current={target.group}
      parse={read_group}
      rule=""
      on.enter={draft.change_target(target.id, it => it.group = copy value)}
    />
    <small>
      if target.group_name() is none {
        "Optional. Nearby targets in one group share sessions."
      } else {
        "The receiver, calibrator, darkness and season are the whole group's."
      }
    </small>
  </div>
}

fn read_group(text: Str) -> Text? { some(text.trim()) }

view CalibratorField(target: Target) {
  <div class="both naming">
    <EntryField
      label="Calibrator"
      current="{target.calibrator}"
      parse={Choice.read}
      rule={Choice.misfit}
      when_blank="the page's choice"
      on.enter={draft.change_target(target.id, it => it.calibrator = copy value)}
    />
    <small>"Optional, such as J0334-4008. Left blank, the page chooses."</small>
  </div>
}

view TimingFields(target: Target) {
  <label>
    "Darkness"
    <select
      value={target.darkness}
      on.change={draft.change_target(target.id, it => it.darkness = value)}
    >
      for darkness in Darkness.all { <option value={darkness.name}>{darkness.label}</option> }
    </select>
  </label>
  <label>
    "Season"
    <select
      value={target.season}
      on.change={draft.change_target(target.id, it => it.season = value)}
    >
      <option value="">"Best of the year"</option>
      for season in Season.all {
        <option value={season.name}>"{season.label}, {season.months}"</option>
      }
    </select>
  </label>
}
