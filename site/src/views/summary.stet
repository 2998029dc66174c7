// The figures that go on the loan form, and whatever is wrong with the crate.
import icons { Icon }
import ../findings
import ../rules/crate { Crate }
import ../rules/doors
import ../selection
import ../words

pub view Figures(of: Crate) {
  <dl class="figures">
    <div class="outside">
      <dt>"Outside size"</dt>
      <dd>"{words.size(of.stack.outside)} mm"</dd>
      <dd>"width × depth × height"</dd>
    </div>
    <div class="gross">
      <dt>"Gross weight"</dt>
      <dd>{words.kg(of.gross_weight())}</dd>
      <dd>"{words.kg(of.gross_weight() - of.object.weight)} empty"</dd>
    </div>
    <div class="shock">
      <dt>"Worst shock"</dt>
      if of.worst_shock() is some((face, felt)) {
        <dd>"{felt} G"</dd>
        <dd class.danger={not of.object.can_take(felt)}>"on the {face.name}"</dd>
      } else {
        <dd>"Not known"</dd>
        <dd>"A face is flagged"</dd>
      }
    </div>
    <div class="tightest">
      <dt>"Tightest doorway"</dt>
      if doors.tightest(of.passages) is some(passage) {
        <dd>{passage.door.title()}</dd>
        <dd class.danger={not passage.fits()}>
          {words.clearance(passage)}
          if passage.pose.is_tipped() { ", tipped" }
        </dd>
      } else {
        <dd>"None yet"</dd>
        <dd>"The route has no doors"</dd>
      }
    </div>
  </dl>
}

pub view Findings(of: Crate) {
  live found = findings.about(of)

  <ul class="findings" aria-label="Findings" aria-live="polite">
    for at, finding in @found key at {
      <li class="is-{finding.severity.name}">
        <Icon name={if finding.severity == :danger { icons.flag } else { icons.triangle_alert }}/>
        <p><strong>{finding.headline}</strong> " {finding.detail}"</p>
        <button
          class="link screen-only"
          aria-label="Show: {finding.headline}"
          on.click={selection.show(finding.subject)}
        >
          "Show"
        </button>
      </li>
    }
    if @found.is_empty() {
      <li class="is-sound">
        <Icon name={icons.circle_check}/>
        <p>
          "All six faces are padded within range"
          if of.passages.is_empty() { "." } else { ", and it passes every door upright." }
          if of.object.fragility is some(limit) {
            " No face would feel more than the {limit} G that it can take."
          } else {
            " Shock isn't checked, since no fragility is given."
          }
        </p>
      </li>
    }
  </ul>
  <p class="basis">{words.basis(of)}</p>
}
